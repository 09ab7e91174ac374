# Footnote Renumberer

This command puts the footnotes of a Markdown file back in reading order. It's for writers who have
added and moved notes until the numbers run 1, 7, 3a.

It renumbers the markers in the order that they first appear, and reorders the notes to match. It
combines notes that are identical. If an "Ibid." no longer comes after its source, it spells that
source out. It also lists the notes that are unused, and the markers that have no note.

## Running it
Build the program with `stet build`, which writes it to tmp/main. Then save this as draft.md:

    Wages fell.[^1] The owners denied it,[^7] but the inspectors agreed.[^3a]

    [^1]: Smith, *Mills*, p. 45.
    [^3a]: Ibid., p. 52.
    [^5]: Lee, *Looms*, p. 2.
    [^7]: Jones, *Owners*, p. 9.

Run `tmp/main draft.md`. It leaves your file alone, and prints the new text:

    Wages fell.[^1] The owners denied it,[^2] but the inspectors agreed.[^3]

    [^1]: Smith, *Mills*, p. 45.
    [^2]: Jones, *Owners*, p. 9.
    [^3]: Smith, *Mills*, p. 52.
    [^4]: Lee, *Looms*, p. 2.

The ibid. would have come after Jones, so it now names Smith. The program tells you that on standard
error, and warns you that nothing cites Lee. Each message gives a line of your original file:

    draft.md:4: note [^3a], now [^3], is spelled out: Smith, *Mills*, p. 52.
    draft.md:5: warning: note [^5] is unused, and is kept as [^4]

Read these messages. Notes are free text, so the program goes by the usual conventions of citation,
and it can misread an unusual note. [Limits](#limits) lists the cases that are known.

| Command | What it does |
|-|-|
| `tmp/main < draft.md` | It reads standard input. |
| `tmp/main draft.md -o draft.md` | It saves the result, all or nothing. Here it replaces the input. |
| `tmp/main draft.md --per-chapter` | It starts again from 1 at each `# Heading` or "Chapter 3" line. |
| `tmp/main draft.md --per-chapter --chapter-level 2` | It starts again at each `## Heading` too. |
| `tmp/main draft.md --references` | It also renumbers references such as `(n 3)` and "see note 3". |

The exit code is 0 if all is well. It's 1 if the result was written but there are warnings, as in
the example. It's 2 if the input or an option was refused, and 3 if the result couldn't be written.

## What's proved, and what's only tested
The compiler proves these rules for every input, once the file has been taken apart and its
citations have been read:
- Each marker in the prose is given the number of its own note, or of one that reads the same.
- The numbers run from 1 without gaps, in the order that the markers first appear.
- No note is lost. Each unused note, and each marker in the prose that has no note, gets a warning.
- Notes are combined only if they differ in nothing but full stops, commas and spaces, once any
  ibid. is spelled out.
- A note that leaned on the one before it keeps its ibid. only if the note now before it cites the
  same single source, and gives its first ibid. the same volume, date and page. Otherwise it's
  spelled out.

The rest is only tested. That includes finding the markers, notes and chapters in a file, reading
the source and page from a note's words, finding and rewriting references, and laying out and saving
the new file. So a note that's misread can still send a marker to the wrong place, with no warning.
[The proofs and tests in detail](#the-proofs-and-tests-in-detail) says just where the line falls.

## How your file is read
You don't need the rest of this page to start. NOTES.md has the finer rules that it leaves out.

### Markers and notes
A marker looks like `[^3a]`, and its note is a line that begins with `[^3a]:`. A note runs to the
end of its paragraph, and takes in the indented paragraphs after it. A marker doesn't count between
backticks, in a fenced block or after a backslash. Its note is looked for in its own chapter, and
then in the others.

Markers inside notes are renumbered too, and count as appearing after those in the prose. Unused
notes take the numbers after the used ones, in their old order. A marker without a note takes no
number. If its label is one, `[^9]` becomes `[^missing-9]`, so that it can't pick up the new note 9.

The file keeps its line endings, its byte-order mark and its final newline. It's refused, and
nothing is written, in these cases:
- It isn't UTF-8, or it has a carriage return and no line feed.
- A marker could lead to two different notes.
- A note would be unused while its label stands as a marker between backticks in the prose, as in
  `` `dark'[^1] and `damp' ``. If that really is code, give the note another label.
- Moving the notes would make a code fence in one pair up with another, or run into a block of code.

### Chapters
A chapter begins at a `#` or underlined heading, down to the level that `--chapter-level` gives. It
also begins at any heading or paragraph that has "Chapter" before a single letter or a number, as in
"Chapter 3", "Chapter IV. The Storm", "Chapter Twenty-One" or "Chapter the First". So
`## Chapter Notes` doesn't begin one, unless `--chapter-level` takes it in.

### Ibid. and its source
An ibid. means the source of the note that stood before it in your file. It stays if the note now
before it gives it the same meaning. Otherwise it's spelled out, and is listed for you to check. One
that had no single source before it becomes `[source unclear: …]`, which quotes the note that it
followed. You're warned to settle it, and until you do, that note has no single source.

An ibid. after a citation in its own note is left as it is, with a warning. `Jones, *Owners*`,
`Jones's *Owners*`, `Jones (1985)` and `Jones 1985;` all count as citations there.

A note's sentence may go on after its place with a capital or a year, as in
`Diary, p. 45, Smith Papers`. An ibid. that leans on it stays only after a note that has or leaned
on the same words. Otherwise it's spelled out without them, and a warning quotes them. Web addresses
and DOIs don't count, nor does a clause that includes "emphasis", "italics" or "translation".

If the full note that an ibid. goes back to has no digit, page, italics or quotation marks, it may
be only a remark. When the ibid. is spelled out, you're warned to check its source.

### Signals
A signal, such as "see" or "cf.", introduces a source and isn't part of it. That holds in italics
too, so an ibid. after `*But see* Smith, 45` takes just `Smith`.

A signal may share its shorthand's italics, as in law journals. `*See id.* at 5` gets the warning
that `See id. at 5` would, and `*See ibid.* at 52` is spelled out as `*See* Smith, *Mills*, at 52`.

### Pages and other units
Legal pinpoints count as pages. They include `s 3(1)(a)`, `ss 3–5`, `art 6`, `reg 4`, `para 2`,
`sch 1`, `section 3(1)` and `[45]–[47]`. `P. 45` is a page too, but a single capital before a year
is an initial, as in `Thompson, E. P. 1963`.

Where a place has several labeled units, an ibid. that begins with one of them keeps all that stand
before that one. After `ch. 2, §4`, `Ibid., §5` is `ch. 2, §5`. A bare number counts as a page if
the place has a page. A new page drops a chapter, with its section and paragraph, so after
`pt. 2, ch. 3, §2, p. 9`, `Ibid., 80` is `pt. 2, 80`.

Some units are added to a place that lacks them. A column or line is added to a place that ends in a
page, a § or section to one that ends in a chapter, a § to one that ends in an article, and a
paragraph to one that ends in a schedule or article.

Words after an ibid. that have no number, and include "emphasis", "italics" or "translation", are a
remark, so the page stays. Other words with a capital and no number, as in `Ibid., Preface`, replace
the page. If that drops one, you're warned to check the note when it's spelled out.

If a page goes on in a way that isn't read, as in `p. 52/53` or `Ibid., esp. p. A4`, you're warned
to check the ibids that are spelled out from it.

### Volumes and dates
An ibid. keeps its volume and date unless it gives its own. A new date drops the old page, and a new
volume drops the old date and page.

A small roman numeral before a page is a volume, as in `ii. 345`. So `xii, 45` is taken as volume
xii, page 45, though it could be two pages. For two pages, write `pp. xii, 45`. A number in figures
is a volume only before "p." or "pp.", as in `12, p. 45`, and `12, 45` is two pages. So `Ibid., 50`
after the first is spelled out with `12, p. 50`. A book is a volume, so a place such as
`vol. 1, bk. 2` has two, and an ibid. after it is marked as unclear.

A full date, such as `4 May 1850` or `Sept. 4, 1850`, works as a volume does if it comes last before
the page or ends the citation. A date in figures, `4/5/1850` or `4.5.1850`, is kept as part of the
source, and an ibid. can't replace it.

An ibid.'s date is unsettled if it has no year, as in `Ibid., 5 May`, or if the earlier date stands
elsewhere in its note, as in `*The Times* (4 May 1850), p. 3`. The program doesn't guess what it
replaces. When such an ibid. is spelled out, both dates are written, and you're warned to check it.

### Combining
Notes are identical if they differ only in full stops, commas and spaces, so `Smith, *Mills*, p.45`
is combined with `Smith, *Mills*, p. 45.` Capitals, italics and all other punctuation count. An
ibid. is compared as it would be spelled out. The note that comes first in the new order stays, as
you typed it. Each of the others is listed with its line, which isn't a warning.

A note is set aside, and never combined, if it's unused or empty, or if it has an ibid., a source, a
date, a page or a reference in doubt. So is an ibid. that leans on a possible remark, or on words
such as "Smith Papers", even if it stays.

Punctuation still counts where it could decide the place or the source. None of these is combined:

| One note | The other |
|-|-|
| `pp. 4, 5` or `pp. x, ii` | `pp. 45` or `pp. xii` |
| `§ 3.2` | `§ 32` or `§ 3, 2` |
| `pp. 1, 204` | `pp. 1,204` or `pp. 1204`, which are identical |
| `Smith, 1,850`, a page | `Smith, 1850`, a year |
| `s 3(1), (2)` | `s 3(1)(2)` |
| `l, 45`, a volume and a page | `l. 45`, a line |
| `was .5%` or `(.5)` | `was 5%` or `(5)` |
| `https://a.example/x.y` | `https://a.example/xy` |
| `doi:10.1000/a.bc` | `doi:10.1000/ab.c` |

### References
With `--references`, `Endicott (n 1) 52` and `Craig, *supra* note 2, at 11` take their notes' new
numbers, in notes and in prose, outside code. A reference doesn't affect the order, or make a note
used.

A reference is "n", "n.", "note" or "footnote", capital or not, and a label: digits and perhaps a
small letter. It has to stand alone in parentheses, or follow "see", "see also", "cf.", "text to",
"above", "below", "supra" or "infra", or precede one of those last four. Only spaces, italics, a
comma or a line break may come between. "nn", "nn.", "notes" and "footnotes" take labels and ranges,
joined by commas or "and".

| If it | Then | Warning |
|-|-|-|
| comes straight after a page or an ibid., as in `45 n. 3` or `p. 45 (n. 3)` | it's the cited work's note, and stays | no |
| does so with "above", "below", "supra" or "infra" straight after it or before its page, as in `p. 45, n. 3 above` or `above, p. 45 n. 3` | it may be your own, but it stays | yes |
| ends a citation, after what may be a page, as in `Smith 45 (n. 3).` or `Ibid., Preface (n. 3).` | it's renumbered | yes |
| is inside quotation marks, or is followed by "of", "to" or "in" | it stays | yes |
| has a range after a singular, as in `(n 1–3)`, or no space, as in `(n3)` | it stays | yes |
| has no note | `(n 9)` becomes `(n missing-9)` | yes |
| could lead to two notes | the file is refused, as for a marker | |
| has a range, with a hyphen or an en dash | it lists all the notes that stood between its ends, so `nn 1–3` may become `nn 1, 3–4` | no |
| has a range that's reversed, or has a note that's missing or elsewhere | each end is rewritten alone | yes |
| is in a note, and its "above", "below", "supra" or "infra" is now untrue | that word is swapped | no |
| is in a note, has one of those words, and leads to notes on both sides | that word stays | yes |
| is a note's plain `(n 1)` that pointed back, and now points forward | it's renumbered | yes |
| leads to a note that `--per-chapter` doesn't print in its chapter | it becomes `(n elsewhere-3)`, with the number from the first chapter that has it | yes, with that chapter's heading |

A reference in a source is part of that source, and a number after `(n 1)` is a page. So `ibid 53`
is spelled out as `Endicott (n 2) 53`.

## Limits
Each of these can give you a wrong or clumsy result. There's no warning unless it says so.

### Limits on files and markers
- Only `[^1]` is read as a marker, so a file that uses `[1]` comes back unchanged, without a word.
- A marker between backticks, even TeX quotes, keeps its old label if its note is used elsewhere
  too, or if it's inside a note. Backticks pair up within a line, and indented text isn't code, so a
  marker there is renumbered.
- Two lines of `~~~` between scenes make a block of code, so the markers between them keep their old
  labels and lead to other notes. You're only warned if a note becomes unused.
- A marker in a `<!-- comment -->` counts, so an ibid. may stay after a note that no reader sees.
- A paragraph of prose that begins with a tab becomes part of a note that it follows, and moves with
  it. So does a list, a `>` quotation, an underlined heading, `</details>` or `:::` on the line
  straight after a note. A note's second paragraph is left behind if it's indented by two spaces.

### Limits on chapters
- A book whose labels start again is refused if its notes are at the back, under "Chapter 1" and so
  on.
- "Chapter" begins a chapter before anything that starts with a number or a single letter, as in
  "Chapter Second Thoughts" or "Chapter 3 I leave for later". It doesn't in "Chapter the Last",
  "Chapter No. 3", "Chapter the first" or "Chapter Un".
- It does so even in a note's indented paragraph, as in "Chapter 4: the figures are all there". That
  paragraph stays behind when its note moves, and ends up in the prose or in another note.

### Limits on finding an ibid.
- Shorthand with no full stop, as in `ib 52`, `id 52` or `Id, 52`, isn't noticed, and nor is `Ibíd.`
  or `*Citing id.*` Such a note can move away from its source, or be combined with one that meant
  another.
- Nor are other words that lean on the note before, as in `See previous note.`, `Same source, p. 5.`
  or `P. 5.` Two of those are combined, even after different sources.
- A title such as *Ibid: A Life* is taken for an ibid.
- Some citations before an ibid. in its own note aren't noticed, so it's given the source of the
  note before. They include `Jones 1985 disagrees`, `Jones et al. 1985;`, `May 1985;` for an author
  named May, and `Jones, "Wages," says otherwise`.

### Limits on sources
- Two works before the first page, as in `Smith, *Mills*, and Jones, *Owners*, 9`, count as one
  source. So do `Many agree (Smith 1990; Jones 1985).` and `Smith 1990, 45, Jones 1985, 7.`
- A second source after a semicolon is missed if it has no page and doesn't begin with A to Z, as in
  `; de Vries 1985` or `; Özbek 2008`. An ibid. is credited to the first source, with a warning that
  quotes those words if it's spelled out. There's none if they're just a web address.
- A remark that has a digit, italics or quotation marks is taken for a source, as `Wages fell by 5
  per cent.` is. One before a citation, as in `Wages fell. Smith, 52`, is copied with it.
- An ibid. for a collection copies the earlier item too. After `Smith, "Wages," in *Essays*, 45`, an
  essay by Jones "in ibid." is placed inside Smith's.
- An ibid. with a new date keeps the earlier article's headline.
- Words after a place are left out in silence if they have no capital or year, as in `p. 45, second
  edition`, or begin a new sentence, as in `p. 45. Smith Papers`. An abbreviation that isn't known
  ends the sentence, so only `Mass` counts in `p. 45, Mass. Archives`. Two sources that differ only
  in a web address or a DOI after the place count as one.
- Words in an ibid.'s own note are lost by the next ibid. that gives a page, as those of
  `Ibid., p. 7, Jones Papers`, `Ibid., Minutes of Evidence, p. 7` and `Ibid., Appendix B, p. 7` are.
  So after `Ibid., Brown to Lee, p. 7`, the next one goes back to the full note's letter.
- A signal that shares its italics with other words is copied with them, as in `*But see supra* note
  1`. So are a plain `Accord`, `Contra`, `E.g.,` or `See,` before a citation, and an italic one that
  may be a title, as in `*Accord*, Smith`.

### Limits on pages, volumes and units
- Some places after an ibid. aren't read, so the old page stays, and a bare ibid. after it leads to
  that page. They include `Ibid., app. B`, `Ibid., table A`, `Ibid., p. xc`, `Ibid., chapter two`,
  `Ibid., title page`, `Ibid., n.p.`, `ibid., Preface` and `See ibid., Preface`.
- Some places in a full note aren't read, so they're kept beside the new one. They include
  `s.v. "mill"`, `514a` with no comma before it, `p. xciv`, and a bare `1205`, which is taken for a
  year. After `Ely, Democracy and Distrust 73 (1980)`, `Ibid. at 75` keeps both pages.
- A remark that begins like a place is taken for one, and the page is lost, as in `Ibid. Table 2, by
  contrast, omits women` or `Ibid., 12 per cent were women`. `Ibid., i.e. the second edition` is
  taken for page i.
- Words with a capital are a remark only if they include "emphasis", "italics" or "translation".
  With a number, as in `Ibid., Smith's translation of 1850`, they replace the page, and a place such
  as `Ibid., Notes on the translation` is taken for a remark. `Ibid., Smith's view` stays an ibid.
  after any page of the same source.
- Some volumes and dates in figures are taken for pages, and are lost when an ibid. gives a page.
  They include `12, 45–67`, `12–13, p. 45`, `3.2, p. 45`, `12, col. 4` and `4.5.50, p. 3`. So the
  next run takes the volume for a page if `Ibid., ch. 3` or `Ibid. at 52` was spelled out after
  `12, p. 45`.
- An ibid. that begins with a unit that the place doesn't have replaces the whole place, unless it's
  a note or one of the units that are added. So after `art 6`, `Ibid., s 1` has no article, and
  after `ch. 2, §4`, `Ibid., 5` has no chapter. Units are taken to run from large to small, so
  `Ibid., table 4` keeps the page of `p. 45, table 3`.
- Only these units are known, by their usual labels: part, chapter, appendix, schedule, article,
  regulation, section, paragraph, page, folio, column, line, note, figure, table, plate and `loc.`
  Others, such as `act 3, scene 2`, are taken for words of the source. After `*Hamlet*, iii. i. 56`,
  `Ibid., 60` loses the scene.

### Limits on spelling out
- A page inside brackets or italics gives a broken note. `Ibid., p. 50` becomes `[@smith1990, p. 50`
  after `[@smith1990, p. 45]`, and `*Smith, Mills, p. 45,* p. 50` after `*Smith, Mills, p. 45.*` A
  link such as `[Report, p. 45](https://a.example)` loses its end in the same way.
- Italics that go on past an ibid. and its place, as in `*See ibid., emphasis added.*`, stay around
  its source.

### Limits on combining
- Punctuation beside a letter is mostly overlooked, so `fol. 12, v` is combined with `fol. 12v`,
  `45n., 47` with `45n47`, and `p. lx` with `pl. x`. So is punctuation in code.
- A space doesn't group thousands, so `1 204` is `1, 204`.
- Single capitals before another word with a capital are initials, so `V. I. Smith agrees` is
  `VI. Smith agrees`.

### Limits on references
- Other wording isn't a reference, and keeps its old number. That includes `as note 3 shows`,
  `see, e.g., note 3`, `See further n 1`, `See below, at n 1`, `text accompanying note 2`,
  `Smith, n 1, 45` and `Smith (cited in n. 1)`. It also includes `see fn 3`, `cf n 3` and
  `(n 3, 45)`, but you're warned of those three in a note.
- A reference can be half renumbered. The 4 keeps its old number in `see note 2 and 4`,
  `see note 2 and note 4`, `see notes 2 or 4`, `see notes 2 through 4`, `see notes 2 & 4`,
  `see notes 2—4` with an em dash, and `Compare note 4 with note 2 above`.
- Your own reference is taken for the cited work's if it follows what looks like a page, so it keeps
  its old number in `Smith (1990) 45 (n 1)`, `Smith, *Mills*, pt. 2 (n 1) 4` and
  `Brown, *Mills*, ii (n 1) 45`.
- All that fits the wording is a reference, so `as above, note 3 things` has one, the 45 of
  `above nn 1–3, 45` is a label, and `see note 3, above all` has a direction. But `See below
  (note 1)` has none, so it keeps "below" even when that's untrue.
- A reference between backticks is in code, even if they're TeX quotes. A quotation in single marks
  ends at the first apostrophe that ends a word, and a `>` block isn't in quotation marks.

## The proofs and tests in detail
The proofs begin once the file has been taken apart into markers, notes and chapters, and end where
the new labels and notes are handed over to be laid out. They say nothing of a run that crashes.

Two jobs that the rules below rely on are only tested:
- Reading a citation: finding its ibid., source, volume, date and page, and the words after those.
  The rules hold for what was read, so a note that's misread can still send a marker to the wrong
  place, with no warning.
- Carrying each note's words from the file to its new place, with the markers and references in them
  rewritten.

### Proved
Markers and numbers, for the whole book or for each chapter:
- A marker's note has the marker's label, and is in its own chapter if that has one. Unless labels
  start again, a marker is only said to have no note if no note has its label.
- A marker in the prose gets the number of its own note, or of one that reads the same with ibid.
  spelled out. If it could lead to two notes, the file is refused, unless they're full notes that
  read the same. If it has no note, its new label isn't a number.
- The notes are labeled from 1 without gaps, in the order that their markers first appear: those in
  the prose, and then those inside the used notes.
- A note is unused just if no marker leads to it, from the prose or through other notes. Each one is
  kept, is never combined, and comes after the used ones, in its old order.
- There's a warning, with its label and line, for each unused note and for each marker in the prose
  that has no note. If labels start again, there's one for each marker in the prose whose note is in
  another chapter, with that note's line too.
- The file is refused if a marker that was found between backticks in the prose has the label of an
  unused note.

Combining:
- Two notes share a number only if they read the same with ibid. spelled out, and neither is set
  aside from combining, as unused and doubtful notes are.
- Notes that read the same are combined, unless one is set aside, or just one stays an ibid.
- Notes that read the same differ in nothing but full stops, commas and spaces. Which characters
  count as spaces is only tested.
- Of the notes that are combined, the first in the new order stays, and it isn't repunctuated to
  match the others. Each of those is listed, with its label and line, and not as a warning.

Which full stops, commas and spaces count in combining. These rules are proved for the punctuation
between two words, taken alone. Applying them to a whole note is only tested.
- Two numbers in figures never run together, so `4, 5` isn't `45`. The exception is a lone comma
  before just three digits, as in `1,204`. And `3.2` is never `3, 2` or `3 2`.
- A full stop straight before a digit is never overlooked if it comes after a space, `(` or `[`.
- Outside web addresses, DOIs and markers' labels, punctuation is overlooked before anything but a
  digit, an opening parenthesis, or an i, v, x, l or c, capital or not. What happens before those is
  otherwise only tested, even that `p.45` is `p. 45`.

Ibid., where a unit is one part of a place, such as `ch. 2` or `p. 45`:
- A note's first ibid. is resolved from the note before it in the old order, and any further one
  from the ibid. before it. It takes that source, and its volume, date and page unless it gives its
  own. A new volume drops the old date and page, and a new date drops the old page.
- An ibid. never keeps an old unit of the kind that it begins with. What else it keeps is proved if
  it gives no volume or date, and the old place has no "and":
  - If the place has that kind of unit, all before that unit is kept. But a new page drops a
    chapter, and the sections and paragraphs after it.
  - If it hasn't, a column or line is added after a final page, a § or section after a final
    chapter, a § after a final article, and a paragraph after a final schedule or article. Any other
    unit replaces the place. This leaves out `Ibid., n. 3`, and a § that could match a section or a
    paragraph.
- If all that an ibid. gives was read as words with a capital and no number, and they replace a
  page, the page is put in doubt.
- An ibid.'s date replaces the old one only if it has a year, and the earlier note has no date that
  stands elsewhere. Otherwise it's marked as unsettled.
- An ibid. that leaned on the note before is kept only if the note now before it cites that same
  single source, and gives the first ibid. the same volume, date and units as it had. Any words that
  were found after the place, such as `Smith Papers`, have to be the same too.
- Otherwise each ibid. that was resolved is replaced by its source, volume, date and units, in that
  order. No word is added but "vol.", "p." or "pp.", and the rest of the note is unchanged. The
  italics and punctuation of the new words are only tested, and so is when a page gains its label.
  An unsettled date isn't repeated if the note already has a date in words.
- There's a warning at a note's line if its first ibid. has no single source before it, or is
  spelled out with an unsettled date, or with a source or a page that was found to be in doubt. So
  there is if it's spelled out without the words that were found after its source's place, or if an
  "Ib." in it was taken for part of a name. Such a note is never combined. This leaves out a source
  that may have a page in its words, as `Smith 45` does: an ibid. after it can be combined, and its
  "check its page" warning is only tested.
- A full note has no single source if another page or volume, or words such as "see also", come
  after its page. Nor has it if a semicolon and a space, outside parentheses, divide the source
  before its page. Noticing a second source that has no page of its own is otherwise only tested.
- A full note does have one if it's some words with no such semicolon or signal, then a page, and
  then nothing that's read as a citation. A note with an ibid. has one just if that's its only
  ibid., the note before has one, and the words around it aren't read as a citation. Neither has
  one if a signal's italics were found to hide a second source, nor has a full note that says
  `[source unclear: …]`.

References, as rules for one label, range or word at a time. Applying them to the text is only
tested.
- A label leads to the note that a marker there would, and gets a warning at its line if the marker
  would.
- Its new label is that note's number in the list that's being written. If it has no note, or the
  note isn't in that list, its new label isn't a number.
- A range's runs hold the new number of every note from one end to the other, and no other number.
  They ascend, and no two overlap or could be joined. A range has no runs just if it's reversed or
  has a note that's missing or elsewhere, and then it's marked for a warning.
- A direction word is judged to need swapping just if it's untrue of some note and true of none,
  and its opposite is then untrue of none. A reference to the note that it's in counts neither way.

The command writes no file unless the whole job succeeded, and never renumbers one that has a
carriage return and no line feed. Once the result is written, the exit code is 1 if there's a
warning, and 0 if there isn't.

### Checked on each run
If a note has a code fence, the result is read back, and is refused unless it has the right number
of notes, and its lines of prose and code are in step with the old ones.

### Only tested
- That an ibid. is kept whenever it can be, and that `--per-chapter` divides at each chapter.
- Finding markers, notes and chapters, finding markers between backticks, and which other chapters'
  notes a marker can lead to when labels start again.
- Markers inside notes: looking them up, comparing them by the notes that they led to, listing those
  with no note or another chapter's, and the order of those inside unused notes.
- Whether the words around a citation are another one, and that two notes which read the same really
  lead to the same place.
- In combining: which punctuation counts in roman numerals, initials, subsections, web addresses and
  DOIs.
- Signals in italics: that they cost no warning, that they close before an ibid. that's spelled out,
  and that they aren't part of a source.
- The words after a place: where they end, which of them count, and quoting them in the warning.
- Dividing a place into units, matching a § to a section or a paragraph, and what's kept of a list
  of places. Telling a remark from a page or a source, and an "Ib." from part of a name.
- References: finding them, telling which have to stay, refusing those that could lead to two notes,
  reading and comparing them as part of a source, writing their labels and direction words into the
  text, the number and heading for `elsewhere`, and listing their warnings.
- The punctuation of a note that's spelled out, the wording of `[source unclear: …]`, and the other
  warnings.
- Laying out the file, with each new label put in its marker's place and the prose unchanged, and
  saving it through crashes and power cuts.
- All of it together: separate readers check the rules on generated books, before and after. Those
  have markers inside notes, labels that start again, lost and pasted notes, mixed styles of
  citation, places of several units, unused notes, unsettled dates, references, and notes that are
  punctuated differently.
- Speed, on books of 100,000 notes, and on one note with a list of 200,000 numbers.

## Working on it
`stet test` runs the tests, and `stet prove` proves the claims. A change has to pass .ci/run. Each
module in src/ begins by saying what it's for, and renumber.stet is the place to start.

| To change | Look in |
|-|-|
| How a file is taken apart and put back | lines, markers, chapters, manuscript and layout |
| Which note a marker leads to | links, sections and linked_text |
| How a citation is read | masks, full_notes, ibids, signals, clues, sequels and addresses |
| How its place is read | places, volumes, dates, page_lists, numerals, pinpoints, unit_labels, worded_places and unread |
| What an ibid. means, and how it's spelled out | notes, ibids, units and citations |
| Why a note is warned of or set aside | doubts and shorthand |
| The new order, and which notes are combined | ordering, meanings, numbering and plans |
| References | passages, references, referring and repointing |

Tests are filed by module or by subject, and those on generated books are in src/generated_*.tests.
Their readers, like the claims' spec functions, may look like copies of the code that they check.
Keep them apart, so that one slip can't change both.
