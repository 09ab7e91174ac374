# Notes

## Open questions about the spec
- **What does a footnote look like?** The spec only says "a text file". The program reads
  Markdown's form, `[^3a]` in the text and `[^3a]: …` for the note, since a bare `[3]` or `3.` can't
  be told from a year or a list.
- **What is "the old order"?** It's taken to be the order in which the notes stand in the file, and
  not the order of their labels or of their markers.
- **What about an ibid. with no single source before it?** It may not survive, and a guess could
  credit the wrong source. So it becomes `[source unclear: …]`, which quotes the note that it
  followed, and is listed.
- **Is a bare "Ibid." identical to the note before it?** It's taken not to be, since none would ever
  survive. It's combined with that note only once it has had to be spelled out.

## Rules that must always hold
1. Every marker still leads to the same source and page. One that had no note doesn't gain one.
2. Ibid. survives only when the note now before it cites that same single source.
3. Numbers run from one without gaps, in the order that the markers first appear.
4. No note is lost: unused notes are kept, and only identical notes are combined.
5. Every unused note, and every marker without a note, is listed.
6. My prose isn't changed, and a failed run doesn't damage my file.
