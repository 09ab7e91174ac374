# Footnote Renumberer

Puts the footnotes of a text file back in reading order. It renumbers the markers by first
appearance, reorders the notes to match, combines identical notes, and spells out an "Ibid." that's
no longer next to its source. Unused notes, and markers without a note, are listed.

## Running it
Build it with `stet build`, which writes tmp/main. Footnotes are written as in Markdown. Given
draft.md:

    Wages fell.[^1] The owners denied it,[^7] but the inspectors agreed.[^3a]

    [^1]: Smith, *Mills*, p. 45.
    [^3a]: Ibid., p. 52.
    [^7]: Jones, *Owners*, p. 9.

`tmp/main draft.md` prints this, and says on standard error what it spelled out or combined:

    Wages fell.[^1] The owners denied it,[^2] but the inspectors agreed.[^3]

    [^1]: Smith, *Mills*, p. 45.
    [^2]: Jones, *Owners*, p. 9.
    [^3]: Smith, *Mills*, p. 52.

| Command | What it does |
|-|-|
| `tmp/main < draft.md` | Reads standard input |
| `tmp/main draft.md -o draft.md` | Saves the result, all or nothing. Here it replaces the input |
| `tmp/main draft.md --per-chapter` | Starts again from 1 at each `# Heading` or "Chapter 3" line |
| `tmp/main draft.md --per-chapter --chapter-level 2` | The same, and at each `## Heading` too |

The exit code is 0 if all is well, 1 if the result was written but there are warnings, 2 if the
input or an option was refused, and 3 if the result couldn't be written.

A file is refused, and left untouched, if a note would be unused while its label stands as a marker
between backticks in the prose, as in `` `dark'[^1] and `damp' ``. If it really is code, give the
note another label. A file that has a carriage return and no line feed is refused too.

Notes are free text, so sources and pages are told apart by the usual conventions, and an unusual
note can be misread. Each one that's spelled out is listed for you to check. An ibid. that had no
single source before it becomes `[source unclear: …]`, for you to settle. NOTES.md has the details.

A small roman numeral before a page is a volume, as in `ii. 345`. So `xii, 45` is taken as volume
xii, page 45, though it could be two pages. For two pages, write `pp. xii, 45`.

A full date, such as `4 May 1850` or `Sept. 4, 1850`, works as a volume does if it comes last before
the page or ends the citation. The program doesn't guess what an ibid.'s date replaces if it has no
year (`Ibid., 5 May`), or if the earlier date stands elsewhere in its note, as in
`*The Times* (4 May 1850), p. 3`. When such an ibid. is spelled out, you're warned to check it.

Legal pinpoints count as pages: `s 3(1)(a)`, `ss 3–5`, `art 6`, `reg 4`, `para 2`, `sch 1`,
`section 3(1)` and `[45]–[47]`.

Where a place has several labeled units, an ibid. that begins with one of them keeps all that stand
before that one. After `ch. 2, §4`, `Ibid., §5` is `ch. 2, §5`. A bare number counts as a page if
the place has a page, and a new page drops a chapter: after `pt. 2, ch. 3, p. 9`, `Ibid., 80` is
`pt. 2, 80`. A book is a volume, so a place such as `vol. 1, bk. 2` has two, and an ibid. after it
is marked as unclear.

Words after an ibid. that have no number, and include "emphasis", "italics" or "translation", are a
remark, so the page stays. Other words with a capital and no number, as in `Ibid., Preface`, replace
the page. If that drops one, you're warned to check the note when it's spelled out.

If the full note that an ibid. goes back to has no digit, page, italics or quotation marks, it may
be only a remark. When the ibid. is spelled out you're warned to check its source, and it's never
combined.

If a page goes on in a way that isn't read, as in `p. 52/53` or `Ibid., esp. p. A4`, you're warned
to check the ibids that are spelled out from it.

## Limits
These can give a wrong or clumsy note with no warning.
- An ibid. that begins with a unit that the place doesn't have replaces the whole place. So after
  `ch. 2` alone, `Ibid., §5` has no chapter, and nor has `Ibid., 5` after `ch. 2, §4`. Units are
  taken to run from large to small, so `Ibid., table 4` keeps the page of `p. 45, table 3`.
- Only these units are known, by their usual labels: part, chapter, appendix, schedule, article,
  regulation, section, paragraph, page, folio, column, line, note, figure, table, plate and `loc.`
  Others, such as `act 3, scene 2`, are taken for words of the source.
- A marker between backticks keeps its old label if its note is used elsewhere too, or if it's
  inside a note. Backticks pair up within a line, and indented text isn't code, so a marker there is
  renumbered.
- Words with a capital are a remark only if they include one of those three. With a number, as in
  `Ibid., Smith's translation of 1850`, they replace the page, and a place such as `Ibid., Notes on
  the translation` is taken for a remark. `Ibid., Smith's view` stays an ibid. after any page of the
  same source.
- A remark that has a digit, italics or quotation marks is taken for a source. One before a
  citation, as in `Wages fell. Smith, 52`, is copied with it.
- Two works before the first page, as in `Smith, *Mills*, and Jones, *Owners*, 9`, count as one
  source.
- A title such as *Ibid: A Life* is taken for an ibid.

## What's proved, and what's tested
The proofs begin once the file has been taken apart into markers, notes and chapters, and end where
the new labels and notes are handed over to be laid out. They say nothing of a run that crashes.

### Proved
Markers and numbers, for the whole book or for each chapter:
- A marker's note has the marker's label, and is in its own chapter if that has one. Unless labels
  start again, a marker is only said to have no note if no note has its label.
- A marker in the prose gets the number of its own note, or of one that reads the same with ibid.
  spelled out. If it could lead to two notes that aren't copies of one full note, the file is
  refused. If it has no note, its new label isn't a number.
- The notes are labeled from 1 without gaps, in the order that their markers first appear: those in
  the prose, and then those inside the used notes.
- A note is unused just if no marker leads to it, from the prose or through other notes. Each one is
  kept, is never combined, and comes after the used ones, in its old order.
- There's a warning, with its label and line, for each unused note and for each marker in the prose
  that has no note. If labels start again, there's one for each marker in the prose whose note is in
  another chapter, with that note's line too.
- The file is refused if a marker that was found between backticks in the prose has the label of an
  unused note.
- Two notes share a number only if they read the same with ibid. spelled out, and neither is set
  aside from combining. Unless one is set aside, no two that remain read the same, except that an
  ibid. isn't combined with a full note while it can stay an ibid. Markers inside notes are compared
  by the note that they led to before.

Ibid., once it has been found, and each note's source, volume, date and units have been read:
- A note's first ibid. is resolved from the note before it in the old order, and any further one
  from the ibid. before it. It takes that source, and its volume, date and page unless it gives its
  own. A new volume drops the old date and page, and a new date drops the old page.
- If an ibid. gives no volume or date, begins with a unit that the place has, and no "and" comes
  before that unit, it keeps all that stand before it, except that a new page drops a chapter. It
  never keeps an old unit of the kind that it begins with.
- If all that an ibid. gives was read as words with a capital and no number, and they replace a
  page, the page is put in doubt.
- An ibid.'s date replaces the old one only if it has a year, and the earlier note has no date that
  stands elsewhere. Otherwise it's marked as unsettled.
- An ibid. that leaned on the note before is kept only if the note now before it cites that same
  single source, and gives the first ibid. the same volume, date and units as it had.
- Otherwise each ibid. that was resolved is replaced by its source, volume, date and units,
  in that order. Nothing is added but "vol.", and the rest of the note is unchanged. This leaves out
  spaces, full stops, commas and colons, and an unsettled date if the note has a date in words.
- Notes are combined by that same wording, put on one line.
- There's a warning at a note's line if its first ibid. has no single source before it, or is
  spelled out with an unsettled date, or with a source or a page that was found to be in doubt. So
  there is if an "Ib." in it was taken for part of a name. Such a note is never combined.
- A note has no single source if, after its page, there's another page or volume, or words such as
  "see also", or if a semicolon and a space outside parentheses divide its source. It has one if it
  has words without those and then a page, no placeholder, and nothing after that's read as a
  citation. A note with an ibid. has one just if that's its only ibid., the note before has one, and
  the words around the ibid. aren't read as a citation.

The command writes no file unless the whole job succeeded, and never renumbers one that has a
carriage return and no line feed. Once the result is written, the exit code is 1 if there's a
warning, and 0 if there isn't.

### Checked on each run
If a note has a code fence, the result is read back, and is refused unless it has the right number
of notes, and its lines of prose and code are in step with the old ones.

### Only tested
- That an ibid. is kept whenever it can be, and that `--per-chapter` divides at each chapter.
- Finding markers, notes and chapters, finding markers between backticks, and which other chapters'
  notes a marker can lead to when labels start again.
- Markers inside notes: looking them up, writing their new numbers, listing those with no note or
  another chapter's, and the order of those inside unused notes.
- Finding ibid., reading a source, volume, date and page, and whether other words are a citation. So
  it's only tested that two notes which read the same really lead to the same place.
- Dividing a place into units, matching a § to a section or a paragraph, and what's kept of a list
  of places. Telling a remark from a page or a source, and an "Ib." from part of a name.
- The punctuation of a note that's spelled out, the wording of `[source unclear: …]`, and the other
  warnings.
- Laying out the file, with each new label put in its marker's place and the prose unchanged, and
  saving it through crashes and power cuts.
- All of it together: separate readers check the rules on generated books, before and after. Those
  have markers inside notes, labels that start again, lost and pasted notes, mixed styles of
  citation, places of several units, unused notes and unsettled dates.
- Speed, on books of 100,000 notes, and on one note with a list of 200,000 numbers.
