# Notes

## Open questions about the spec
None.

## Rules that must always hold
1. Every marker still leads to the same source and the whole of the same place: its volume or date,
   and each unit, such as a chapter, page, section or column. Otherwise I'm warned, with its line.
   One that had no note doesn't gain one.
2. Ibid. survives only when the note now before it cites that same single source, and a reader would
   still take it to mean all of those.
3. Numbers run from one without gaps, in the order that the markers first appear. References have
   no say in them.
4. No note is lost: unused notes are kept, and only identical notes are combined. Those that lead to
   different works, volumes, dates or pinpoints never are.
5. Every unused note, and every marker without a note, is listed.
6. Nothing in my prose changes but the labels of markers and, with `--references`, of references. A
   failed run doesn't damage my file.
7. With `--references`, every reference still leads to the same notes, or I'm warned, with its line.

## Other rules
These are the ones that neither SPEC.md nor README.md gives.

The file
- A fenced block is code only if it's closed. It may begin a list item, or be in a quotation.
- No note or chapter begins inside a `<!--` comment that starts a line. The label of a note in it
  counts as a marker.
- The notes are gathered where the last of them stood. They have blank lines between them if any
  two had before.

Markers
- Labels are compared exactly, so `[^3a]` isn't `[^3A]`.
- Labels start again if two chapters have a note with one label. Then a marker whose own chapter has
  no note for it can't take one that's used in the chapter where that note stands.
- A marker inside a note is refused if its label has two notes, even if one was just pasted twice.
- A marker that's in a source is copied with it when an ibid. is spelled out.

Chapters
- After "Chapter", a number may be in figures, roman numerals or English words, and has to be the
  whole word: "Chapter One-Liners" doesn't begin a chapter.
- With `--per-chapter`, a chapter's notes go where its last one stood, or else at its end. A note
  that two chapters use is copied to both, and an unused one stays in its chapter. Any notes of
  other chapters that an unused one leads to are copied after it.

Finding an ibid. and other shorthand
- "Ibid.", "ibidem" and "ib." count in any case, in italics, and anywhere in a note, as words of
  their own. An ibid.'s page has to be in the same paragraph.
- These can't be repaired, and get a warning: an ibid. in quotes, and id., idem, op. cit., loc.
  cit., supra, infra, "see note 3" and "note 3 above", however they're spaced. With `--references`,
  that leaves out the references that its rules settle.
- So does an "Ib." that has a capital, has no page after it, and directly follows a word of its own
  sentence that isn't a signal: "Late Minoan Ib." Words such as "Preface" don't count as its page.

Signals in italics
- Shorthand, "Ib." included, is found in italics if only these words come before it there: see,
  also, generally, but, cf., e.g., compare, accord and contra, with or without full stops. Its note
  has several sources if it would without those italics.
- Italics that hold only a signal, or "quoted in", "cited in", "quoting" or "citing", are read as a
  plain "see" is. They're a title if they're punctuated as one, as in "*See*, 45" or "Smith, *See*,
  London". So is *Compare*, *Accord* or *Contra* after a word or a comma, or before a comma or a
  parenthesis.
- When an ibid. is spelled out, italics or bold type that began at an earlier word, and end with it
  or its place, close before the space, bracket or dash that precedes it. They may end after a full
  stop, comma, semicolon or colon.

Sources
- Sources are the same only if their words are, so a short title isn't matched to a full one.
- A note has several sources if it has a second page or volume, goes straight on to a second date,
  or has a semicolon between citations or words such as "see also". So it has if a name and a title
  in italics, as in "Jones, *Owners*", come after its page.
- A year and a semicolon before an ibid. are a citation only after a word with a capital that isn't
  a month: "Jones 1985;" or "Jones, 1985a;". A work that's "in" an ibid. is part of the one in the
  note before: "Jones (1985), in ibid."
- A note with no page is taken whole as its source, except for a remark after its date. In judging
  whether it may be only a remark, its markers, apostrophes and bold type don't count.

Words after a full note's place, such as "Smith Papers"
- They're compared clause by clause, without their markers. A comma, colon, semicolon or bracket
  ends a clause, so "Smith Papers (my emphasis)" is "Smith Papers".
- Their sentence ends with its paragraph, or at a full stop, "?" or "!" outside parentheses. It goes
  on after an initial or a usual abbreviation, after any word if a small letter comes next, and
  after a short one if a number or a parenthesis does: "Sept. 1850".
- One warning is enough for a run of ibids that lacks them, so only the first is spelled out.
- An ibid. that leaned on no such words is spelled out after a note that has some, with no warning.

Pages and units
- A bare number from 1000 to 2099 is a year and part of the source. Write "p. 1503" for a page.
- Any other bare number is a page only if it's set off, as in "Smith, 45" or "Smith (1990) 45". It's
  one after a part, chapter, appendix or section and a comma too: "pt. 2, 45".
- "1,204", "52 & 54", "52 to 54" and "52 et seq." are pages. Any other number in the few words after
  a page or an ibid. puts the page in doubt, unless it's in a web address or a DOI. So does an
  ibid.'s year after a source that ends in one.
- Words after "Ibid.," run to the end of their clause. If they begin with a quotation mark, or with
  "Preface", "Introduction", "Conclusion", "passim" or "s.v.", they're a place whatever else they
  include. The warning that such words dropped a page goes on to an ibid. that keeps them.
- A legal label may have a full stop, and may also be arts, regs, paras, sections or schedule. A
  pinpoint needs no comma before it unless it has a capital, as in "Art 6", and isn't a page in a
  sentence, as in "He relies on s 3". "[47]" is spelled out with no comma, and "[2010]" is a year.
- Labels for the same unit match, as "ch." and "chapter" do. A § matches a section or a paragraph,
  unless the place ends in an article: "sec. 1, art. 6" keeps both.
- "Ibid., n. 3" replaces the place's note, or is added to a place that has none.
- Units before an "and" are another place, and aren't kept: "s 3 and sch 1". If a unit that's kept
  comes twice, as in "p. 2, col. 1, p. 3, col. 4", the first is taken and the page is in doubt.
- There's a warning if a page or a volume is added to a source that may have one in its words. So
  there is if that ibid. is combined with a note in which those words are read as a place, as
  "Smith 45, 52" is with "Smith, 45, 52".

Volumes and dates
- "2: 45", "vol. 2:45", "II. 345" and "ii, p. 345" have volumes, and keep their punctuation. A small
  roman numeral alone is a page, and "l. 45" is a line.
- A bare number before "p." or "pp." is no volume if it's a year, isn't set off, or follows another
  unit, as in "§§4, 7, p. 45".
- In "vol. 2, 3, p. 45" or "12, 3, p. 45", the volume is both numbers. An ibid. that gives just one
  bare number for it replaces both, and its page is in doubt.
- After a dated source, an ibid.'s date is also unsettled if it's a month with no day, or is among
  other words: "Ibid., June 1850", "Ibid., entry for 5 May 1850". An ibid. that leans on an
  unsettled date has one too.

Combining
- Spaces include line breaks, and no-break and thin spaces.
- Notes and sources are compared by the very notes that their markers and references led to. So two
  notes whose markers lead to twins are only combined by the next run.
- A bare "Ibid." is combined with the note before it only once it has had to be spelled out.
- "4, 5" is "4 5". A full stop between two numbers counts, unless it ends a label, as in "c. ii", or
  has a space and follows a year or "vol." and a number: "vol. 2. 45" is "vol. 2, 45".
- Single capitals with no comma between them are initials, as in "L.C.C.", unless they could be a
  volume and its part, with no other initial before and no name after: "V. I".
- The comma of "1,204" counts if the number would be a year without it, and has no word in small
  letters, §, ¶ or dash before it.
- A comma counts between a number and a "c", "cc" or "cl" before it, as it does after an "l".
- A full stop is a decimal point if a digit follows it and a space, an opening bracket or the start
  of the note comes before it, so "p .45" isn't "p. 45".
- Full stops and commas count inside the label of a marker with no note, as in a web address or a
  DOI. A DOI follows "doi:", or begins like "10.1000/".

References, with `--references`
- With no note, `(n 9a)` is only listed, since its label isn't a number. `missing-9` and
  `elsewhere-3` from an earlier run are labels too, so they're listed again.
- A page before a reference is one by the rules above, or has "page" or "at" before it. A comma may
  come between, but not the end of a sentence. A number that isn't set off is a page too if "n" or
  "nn" comes next, with no comma or parenthesis: "Smith 45 n. 3 above".
- Italics, a comma or a parenthesis may come between such a page or reference and its "above",
  "below", "supra" or "infra". A page after that word needn't be set off: "see above ch. 2, n. 3".
- "of", "to" or "in" holds a reference back only with no comma before it, unlike "see note 3, in
  which".
- A range takes in unused notes too, whatever their labels, so only an end can be missing. Its dash
  may be "--" or have spaces. A line break or a mark of italics beside it is kept once, so such a
  range keeps two ends even if they're now the same.
- In a note, a direction word is swapped even if it was untrue before. Missing notes are on neither
  side. A word that's set off by a comma isn't swapped with a reference that has a closer one.
- The warning that a plain `(n 1)` now points forward also goes to a plural, and to an ibid. that's
  spelled out with one.
- A number after parentheses that have a reference is a page, even if it looks like a year.
- A word and then a reference that's set off, as in "Jones (n 2)" or "Jones, above n 2", count as a
  citation after a page, or before an ibid. or a signal.
- There's a warning if spelling out an ibid. makes or unmakes a reference, as after "See note 3."
- With `--per-chapter`, a note that isn't printed in the reference's chapter is `elsewhere-3`, even
  if another that reads the same is printed there.
