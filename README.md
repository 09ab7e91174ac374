# Footnote Renumberer

Puts the footnotes of a text file back in reading order. It renumbers the markers by first
appearance, reorders the notes to match, combines identical notes, and spells out an "Ibid." that's
no longer next to its source. Unused notes, and markers without a note, are listed.

## Running it
Build it with `stet build`, which writes tmp/main. Footnotes are written as in Markdown. Given
draft.md:

    Wages fell.[^1] The owners denied it,[^7] but the inspectors agreed.[^3a]

    [^1]: Smith, *Mills*, p. 45.
    [^3a]: Ibid., p. 52.
    [^7]: Jones, *Owners*, p. 9.

`tmp/main draft.md` prints this, and says on standard error what it spelled out or combined:

    Wages fell.[^1] The owners denied it,[^2] but the inspectors agreed.[^3]

    [^1]: Smith, *Mills*, p. 45.
    [^2]: Jones, *Owners*, p. 9.
    [^3]: Smith, *Mills*, p. 52.

| Command | What it does |
|-|-|
| `tmp/main < draft.md` | Reads standard input |
| `tmp/main draft.md -o draft.md` | Saves the result, all or nothing. Here it replaces the input |
| `tmp/main draft.md --per-chapter` | Starts again from 1 at each `# Heading` or "Chapter 3" line |
| `tmp/main draft.md --per-chapter --chapter-level 2` | The same, and at each `## Heading` too |

The exit code is 0 if all is well, 1 if the result was written but there are warnings, 2 if the
input or an option was refused, and 3 if the result couldn't be written.

Notes are free text, so sources and pages are told apart by the usual conventions, and an unusual
note can be misread. Each one that's spelled out is listed for you to check. An ibid. that had no
single source before it becomes `[source unclear: …]`, for you to settle. NOTES.md has the details.

A small roman numeral before a page is a volume, as in `ii. 345`. So `xii, 45` is taken as volume
xii, page 45, though it could be two pages. For two pages, write `pp. xii, 45`.

A full date, such as `4 May 1850` or `Sept. 4, 1850`, works as a volume does if it comes last before
the page or ends the citation. The program doesn't guess what an ibid.'s date replaces if it has no
year (`Ibid., 5 May`), or if the earlier date stands elsewhere in its note, as in
`*The Times* (4 May 1850), p. 3`. When such an ibid. is spelled out, you're warned to check it.

Legal pinpoints count as pages: `s 3(1)(a)`, `ss 3–5`, `art 6`, `reg 4`, `para 2` and `[45]–[47]`.
Other forms, such as `sch 1` or `section 3(1)`, aren't read, and can still be doubled.

## What's proved, and what's tested
Proved, for the list of notes once the source, volume, date and page of each have been read:
- A note's first ibid. is resolved from the note before it in the old order. It takes that note's
  source, and its volume, date and page unless it gives its own. A new volume drops the old date and
  page, and a new date drops the old page. A paragraph alone keeps the article of `art 5, para 2`.
- An ibid.'s date replaces the old one only if it has a year, and the earlier note has no date that
  stands elsewhere. Otherwise it's marked as unsettled. The warning about it is only tested.
- An ibid. is kept only if the note now before it cites that same single source, and gives it the
  same volume, date and page as it had.
- Every note gets a number, and the numbers run from 1 without gaps, in the order that the notes
  were passed in.
- Two notes share a number only if they read the same with ibid. spelled out, and neither is set
  aside from combining. Unless one is set aside, no two that remain read the same, except that an
  ibid. isn't combined with a full note while it can stay an ibid.

Only tested:
- Reading a note's source, volume, date and page, telling one source from several, finding ibid.,
  any further ibids in the same note, and the wording when they're spelled out. So it's only tested
  that different volumes, dates and pinpoints read differently, and are never combined.
- Finding markers, notes and chapters, putting the notes in order of first appearance, setting
  unused notes aside, the warnings, and writing the file with its prose unchanged.
- All of it together: a separate reader checks every rule on generated books, before and after, and
  that a second run changes nothing. Another checks that markers lead to the same place in each
  style of citation. Saving is tested against crashes and power cuts.
