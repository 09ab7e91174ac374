# Notes

## Open questions about the spec
None.

## Rules that must always hold
1. Every marker still leads to the same source and the whole of the same place: its volume or date,
   and each unit, such as a chapter, page, section or column. Otherwise I'm warned, with its line.
   One that had no note doesn't gain one.
2. Ibid. survives only when the note now before it cites that same single source, and a reader would
   still take it to mean all of those.
3. Numbers run from one without gaps, in the order that the markers first appear. References have
   no say in them.
4. No note is lost: unused notes are kept, and only identical notes are combined. Those that lead to
   different works, volumes, dates or pinpoints never are.
5. Every unused note, and every marker without a note, is listed.
6. Nothing in my prose changes but the labels of markers and, with `--references`, of references. A
   failed run doesn't damage my file.
7. With `--references`, every reference still leads to the same notes, or I'm warned, with its line.

## Other rules
The file
- It has to be UTF-8. Its line endings, byte-order mark and final newline are kept.
- Only Markdown's form of footnote is read: `[^3a]` in the text, and `[^3a]: …` for the note.
- A note runs to the end of its paragraph, and takes in the indented paragraphs after it.
- A marker doesn't count in backticks, in a fenced block that's closed, or after a backslash.
  Backticks pair up within a line, and indented text isn't code.
- A fenced block may begin a list item, or be in a quotation.
- No note or chapter begins inside a `<!--` comment that starts a line. Its markers are renumbered,
  and the label of a note in it counts as a marker.
- The notes are gathered where the last of them stood. They have blank lines between them if any
  two had before.
- If moving the notes would make a code fence in one pair up with another, or run into a block of
  code, the file is refused and nothing is written.

Markers
- Labels are compared exactly, so `[^3a]` isn't `[^3A]`.
- A marker without a note takes no number. `[^9]` becomes `[^missing-9]`, so that it can't pick up
  the new note 9. A label that isn't a number is left as it is.
- A marker's note is looked for in its own chapter, and then in the others. If labels start again
  in each chapter, it can't be a note that its own chapter uses, and there's a warning, with both
  lines, if it's another chapter's. Labels start again if two chapters have a note with one label.
- If a marker could lead to two different notes, the file is refused and nothing is written.
- Identical full notes with one label, as when one was pasted twice, are combined. A marker inside a
  note can't lead to such a pair, and is refused.
- Markers inside notes are renumbered too, and count as appearing after those in the prose. One
  that's in a source is copied with it when an ibid. is spelled out.

Notes
- The old order is the order in which the notes stand in the file, not that of labels or markers.
- Unused notes take the numbers after the used ones, in their old order.
- Notes are identical if they differ only in full stops, commas and spaces, which include line
  breaks and no-break and thin spaces. Capitals, italics and all other punctuation count. An ibid.
  is compared as it would be spelled out. Their markers have to lead to the very same notes, so two
  whose markers lead to twins are only combined by the next run.
- Of identical notes, the first in the new order stays, and is never repunctuated. Each of the
  others is listed with its line, which isn't a warning.
- Two numbers never run together, whether they're arabic or roman: "4, 5" is "4 5", but isn't "45".
  A full stop between them counts too, so "4.5" is neither. It doesn't if it ends a label, as in
  "c. ii", or has a space and follows a year or "vol." and a number: "vol. 2. 45" is "vol. 2, 45".
- Single capitals with no comma between them are initials, as in "V. I. Lenin" or "L.C.C.", unless
  they could be a volume and its part, with no other initial before and no name after: "V. I".
- The comma of "1,204" is overlooked, so that isn't "1, 204". It counts if the number would be a
  year without it, and has no word in small letters, §, ¶ or dash before it: "Smith, 1,204".
- A comma counts between subsections, as in "s 3(1), (2)", and between a number and an "l", "c",
  "cc" or "cl" before it, since "l, 45" has a volume and "l. 45" is a line.
- A full stop counts if a digit follows it and a space, an opening bracket or the start of the note
  comes before it, so "was .5" isn't "was 5", and "p .45" isn't "p. 45".
- Full stops and commas count inside a web address or a DOI, and inside the label of a marker with
  no note. A DOI follows "doi:", or begins like "10.1000/".
- A bare "Ibid." is combined with the note before it only once it has had to be spelled out.
- Notes that are unused, are empty, or have an ibid., a source, a date, a page or a reference in
  doubt are set aside, and never combined. So is an ibid. that leans on words after a place, such as
  "Smith Papers", even if it stays.

Ibid.
- "Ibid.", "ibidem" and "ib." count in any case, in italics, and anywhere in a note, as words of
  their own. An ibid.'s page has to be in the same paragraph.
- When one is spelled out, italics or bold type that began at an earlier word, and end with it or
  its place, close before the space, bracket or dash that precedes it: "*See* Smith". They may end
  after a full stop, comma, semicolon or colon.
- One with no single source before it becomes `[source unclear: …]`, which quotes the note that it
  followed, and is listed. A note that still has such a placeholder has no single source.
- Sources are the same only if their words are, so a short title isn't matched to a full one.
- If a full note's sentence goes on after its place with a capital or a year, as in "Diary, p. 45,
  Smith Papers", an ibid. that leans on it stays only after a note that has or leaned on the same
  words. Otherwise it's spelled out without them, and a warning quotes them. An ibid. that leaned on
  no such words is spelled out after a note that has some, with no warning. One warning is enough
  for a run of ibids: those after the one that's spelled out stay as they are.
- Those words are compared clause by clause, where a comma, colon, semicolon or bracket ends one.
  Markers, web addresses and DOIs are left out, and so is each clause that includes "emphasis",
  "italics" or "translation": "Smith Papers (my emphasis)" is "Smith Papers".
- Their sentence ends with its paragraph, or at a full stop, "?" or "!" outside parentheses. It goes
  on after an initial or a usual abbreviation, after any word if a small letter comes next, and
  after a short one if a number or a parenthesis does: "Sept. 1850".
- A bare number from 1000 to 2099 is a year and part of the source. Write "p. 1503" for a page.
  A single capital before a year is an initial, so "P. 1503", "F. 1503" and "L. 1503" aren't places.
- A bare number is a page only if it's set off, as in "Smith, 45" or "Smith (1990) 45".
- "1,204", "52 & 54", "52 to 54" and "52 et seq." are pages, and "2: 45", "vol. 2:45" and "II. 345"
  have volumes. Any other number in the few words after a page or an ibid. puts the page in doubt,
  as does an ibid.'s year after a source that ends in one. There's a warning when that ibid., or one
  that leans on it, is spelled out. The numbers in a web address or a DOI don't count.
- Words after "Ibid.," run to the end of their clause. If they begin with a quotation mark, or with
  "Preface", "Introduction", "Conclusion", "passim" or "s.v.", they're a place whatever else they
  include. The warning that such words dropped a page goes on to an ibid. that keeps them.
- A small roman numeral before a page is a volume, and keeps its punctuation: "ii. 345", "ii, 345",
  "ii, p. 345". Alone or after "p." or "pp." it's a page, and "l. 45" is a line.
- A bare number that isn't a year is a volume if it's set off just before "p." or "pp.", as in
  "12, p. 45" or "Ibid., 13, p. 7". "12, 45" is two pages, so a bare page that's spelled out after
  such a volume gains "p." or "pp.". After another unit, as in "§§4, 7, p. 45", the number is no
  volume.
- In "vol. 2, 3, p. 45" or "12, 3, p. 45", the volume is both numbers. An ibid. that gives just one
  bare number for it replaces both, and its page is in doubt.
- A date in figures, "4/5/1850" or "4.5.1850", is part of the source, and an ibid. can't replace it.
- A full date, "4 May 1850" or "May 4, 1850" with the month whole or shortened, works as a volume
  does if it comes last before the page or ends the citation. An ibid. that gives a date replaces
  the date and page, and keeps any volume. One that gives a volume replaces all three.
- An ibid.'s date is unsettled if it has no year, or if the earlier date stands elsewhere in its
  note. After a dated source, so is a month alone, or a date among other words: "Ibid., June 1850",
  "Ibid., entry for 5 May 1850". When it or an ibid. that leans on it is spelled out, neither date
  replaces the other, and there's a warning.
- A number after s, ss, art, reg or para (or arts, regs, paras), with or without a full stop, is a
  page, along with its subsections: "s 3(1)(a)". So is "[47]" or "[45]–[47]", which is spelled out
  after a space with no comma. "[2010]" is a year. These need no comma before them, unless they
  have a capital, as in "Art 6". In a sentence, as in "He relies on s 3", they aren't pages.
- "section", "sch" and "schedule" are read as those labels are.
- There's a warning if a page or a volume is added to a source that may have one in its words. So
  there is if that ibid. is combined with a note in which those words are read as a place, as
  "Smith 45, 52" is with "Smith, 45, 52".
- Labels for the same unit match, as "ch." and "chapter" do. A § matches a section or a paragraph,
  unless the place ends in an article: "sec. 1, art. 6" keeps both.
- A bare number after a part, chapter, appendix or section and a comma is a page: "pt. 2, 45".
- "Ibid., n. 3" replaces the place's note, or is added to a place that has none.
- If the place lacks an ibid.'s first unit, a column or line is added after a final page, a § or
  section after a final chapter, a § after a final article, and a paragraph after a final schedule
  or article. Any other replaces the whole place.
- A new page drops a chapter, and any §, section or paragraph between that and the old page.
- Units before an "and" are another place, and aren't kept: "s 3 and sch 1". If a unit that's kept
  comes twice, as in "p. 2, col. 1, p. 3, col. 4", the first is taken and the page is in doubt.
- A note has several sources if it has a second page or volume, goes straight on to a second date,
  or has a semicolon between citations or words such as "see also". A name and a title in italics,
  as in "Jones, *Owners*", count as a citation after a page or before an ibid.
- Before an ibid. in its own note, these are citations too: a year alone in parentheses, a word with
  a capital that isn't a month and then a year and a semicolon ("Jones 1985;" or "Jones, 1985a;"),
  and a possessive name and a title in italics. An ibid. after "in" still leans on the note before
  them, as in "Jones (1985), in ibid."
- A note with no page is taken whole as its source, except for a remark after its date. In judging
  whether it may be only a remark, its markers, apostrophes and bold type don't count.
- These are left as they are, with a warning: an ibid. in quotes or after a citation in its own
  note, and id., idem, op. cit., loc. cit., supra, infra, "see note 3" and "note 3 above", however
  they're spaced. With `--references`, that leaves out the references that its rules settle.
- Those are warned of in italics too, if only signal words come before them there: see, also,
  generally, but, cf., e.g., compare, accord and contra, with or without full stops. "Ib." is found
  there too. A note whose signal shares the italics of an ibid. or of other shorthand has several
  sources if it would without those italics.
- Italics that hold only a signal, or "quoted in", "cited in", "quoting" or "citing", are read as a
  plain "see" is. So they aren't part of the source, and after a citation they bring in a second
  one. They're a title if they're punctuated as one, as in "*See*, 45" or "Smith, *See*, London". So
  is *Compare*, *Accord* or *Contra* after a word or a comma, or before a comma or a parenthesis.
- An "Ib." is left as it is, with a warning, if it has a capital, has no page after it, and directly
  follows a word of its own sentence that isn't a signal such as "see": "Late Minoan Ib." Words such
  as "Preface" don't count as its page.

References, with `--references`
- A reference is "n", "n.", "note" or "footnote" and a label, or a plural and a list of labels and
  ranges. README.md says where it has to stand, and which ones stay as they are.
- Its note is found as a marker's would be there, with the same warnings and refusals, and it takes
  that note's new number. With no note, `(n 9)` becomes `(n missing-9)`, and `(n 9a)` is only
  listed.
- `missing-9` and `elsewhere-3` from an earlier run are labels too, so they're listed again.
- A page before it is one by the rules above, or has "page" or "at" before it. So a year isn't one,
  nor is a volume. A comma may come between, but not the end of a sentence. A number that isn't set
  off is a page too if "n" or "nn" comes next, with no comma or parenthesis: "Smith 45 n. 3 above".
- One that stays after a page or an ibid. gets a warning if "above", "below", "supra" or "infra"
  comes straight after it, or straight before its page. Italics, a comma or a parenthesis may come
  between, and a page after such a word needn't be set off: "see above ch. 2, n. 3".
- "of", "to" or "in" after a comma doesn't hold a reference back: "see note 3, in which".
- One with no space or full stop before its label, as in "(n3)", stays with a warning.
- A range is the notes that stood between its ends, whatever their labels, unused ones too. So only
  an end can be missing. Its dash may be "--" or have spaces. A line break or a mark of italics
  beside it is kept once, so such a range keeps two ends even if they're now the same.
- A plural stays one even if its range shrinks to one number.
- In a note, a direction word is swapped if it's untrue of the new numbers, even if it was untrue
  before. Missing notes, and the note that it's in, are on neither side. A word that's set off by a
  comma isn't swapped with a reference that has a closer one.
- The warning that a plain `(n 1)` now points forward also goes to a plural, and to an ibid. that's
  spelled out with one.
- Notes and sources are compared by the very notes that their references led to, as with markers.
- A number after parentheses that have a reference is a page, even if it looks like a year.
- A word and then a reference that's set off, as in "Jones (n 2)" or "Jones, above n 2", count as a
  citation after a page, or before an ibid. or a signal.
- There's a warning if spelling out an ibid. makes or unmakes a reference, as after "See note 3."
- With `--per-chapter`, a note that isn't printed in the reference's chapter is `elsewhere-3`, even
  if another that reads the same is printed there.

Chapters
- A chapter begins at a `#` or underlined heading up to `--chapter-level`, and at any heading or
  paragraph that reads like "Chapter 3" or "Chapter III. The Storm".
- There, "Chapter" has to come before a single letter, or a number in figures, roman numerals or
  English words: "Twenty-One", "the First". So "Chapter summary" and "Chapter One-Liners" don't
  begin a chapter.
- With `--per-chapter`, a chapter's notes go where its last one stood, or else at its end. A note
  that two chapters use is copied to both, and an unused one stays in its chapter. Any notes of
  other chapters that an unused one leads to are copied after it.
