# Reviews

## 2027-01-07, at e7db7c5
I read the code and its claims, and ran the built program on about 350 cases by hand: styles of
citation before an ibid., pairs of notes that differ in punctuation, references, chapters, comments
and fences. I also tried saving over the input, through a link and to a full disk, a file cut short,
and piping the program into itself. 264,000 files of random citation fragments gave no panic. Books
of 20,000 notes, and single notes of up to 2 MB, took under a second each. I found no fault in the
numbering, in saving, or in the ticket's own cases for combining.

### Bugs, worst first
Each of these exits with 0, and gives no warning.

**1. A volume or a date in plain figures is lost, so an ibid. moves to another volume or issue.**

    a[^1] b[^3] c[^2]

    [^1]: *Annual Register*, 12, p. 45.
    [^2]: Ibid., p. 50.
    [^3]: *Annual Register*, 30, p. 7.

- Right: c leads to `*Annual Register*, 12, p. 50.`, or there's a warning (rules 1 and 2). The 12
  can't be a page, since `p. 45` follows it.
- Got: `Ibid., p. 50.` stays, now after volume 30, and nothing at all is listed.
- With `*The Times*, 4.5.1850, p. 3.` and `*The Times*, 9.8.1871, p. 2.` as notes 1 and 3, it stays
  too, and moves to the issue of 1871.
- With `Jones, *Owners*, 9.` as note 3, it's spelled out as `*Annual Register*, p. 50.`, with no
  volume. Two such ibids, from volumes 12 and 30, are then combined (rule 4). The 12 of APA's
  `Smith, J. (1990). Wages. *Economica*, 12, 45–67.` is dropped too.

**2. Some places after an ibid. aren't read, so a marker is sent to the old page.**

    a[^1] b[^2] c[^4] d[^3]

    [^1]: Smith, *Mills*, p. 45.
    [^2]: Ibid., app. B.
    [^3]: Ibid.
    [^4]: Jones, *Owners*, 9.

- Right: d leads to appendix B, as it leads to appendix 2 after `Ibid., app. 2.` (rules 1 and 4).
- Got: `d[^1]`, which is p. 45, and "combined [^3] with [^1]".
- It's the same if note 2 is `Ibid., appendix B.` or `Ibid., table A.`, though README lists both
  units. It's the same for `Ibid., p. xc.`, though NOTES says a roman numeral after "p." is a page,
  and `p. lxxx` works. It's the same for `See ibid., Preface.` and `ibid., Preface.`, though README
  says such words replace the page, and NOTES that an ibid. counts in any case and anywhere.
- When note 2 is itself spelled out, it gains the old page: `Smith, *Mills*, 45, app. B.`

**3. A note's second paragraph is given to another note, if it begins like a chapter's title.**

    a[^2] b[^1]

    [^1]: Smith, *Mills*, 45.
    [^2]: Jones, *Owners*, 9.

        Chapter 4: the figures are all there.

- Right: the paragraph moves with Jones, as `Chapter 4 has the figures.` does. NOTES says that a
  note takes in the indented paragraphs after it, and no option was given.
- Got: Jones moves up without it, and it now ends Smith's note. Nothing is listed.
- Under a note that isn't the last, `Chapter 4 “Wages” has the figures.` is left in the prose.

**4. A second source after a semicolon is missed, if its author doesn't begin with A to Z.**

    a[^1] b[^3] c[^2]

    [^1]: Smith 1990, 45.
    [^2]: Ibid., 50.
    [^3]: Smith 1990, 7; de Vries 1985.

- Right: `Smith 1990, 50.` Ibid. only survives after a single source (SPEC), and NOTES says that a
  semicolon between citations makes several.
- Got: `Ibid., 50.` stays, straight after de Vries, and nothing is listed.
- In the old order, `Ibid., 50.` after `Smith 1990, 45; de Vries 1985.` is credited to Smith, where
  after `; Vries 1985.` it's marked as unclear. `; Özbek 2008.`, `; Özbek, “Wages.”` and
  `; https://a.example/report.` are missed too.

**5. A place in the full note is kept beside the ibid.'s new one.**

    a[^1] b[^3] c[^2]

    [^1]: *OED*, s.v. "mill".
    [^2]: Ibid., s.v. "loom".
    [^3]: Jones, *Owners*, 9.

- Right: `*OED*, s.v. "loom".`, or the warning that NOTES promises when a page is added to a source
  that may have one in its words.
- Got: `*OED*, s.v. "mill", s.v. "loom".`, listed as spelled out.
- Likewise `Plato, *Republic* 514a.` and `Ibid., 520c.` give `Plato, *Republic* 514a, 520c.`, and
  `Smith, *Mills*, p. xciv.` and `Ibid., p. 4.` give `Smith, *Mills*, p. xciv, p. 4.`

### For the owner to decide
These follow the ticket, README or NOTES, or look deliberate. Each could hurt, and none gets a
warning unless it says so.
- Combining overlooks a leading decimal point, so `The rate was .5 per cent.` and `The rate was 5
  per cent.` become one note. So do `p. lx` and `pl. x`, `45n., 47` and `45n47`, `fol. 12, v` and
  `fol. 12v`, and `doi:10.1000/a.b` and `doi:10.1000/ab`.
- Shorthand with no full stop isn't noticed. `ib 52` and `id 52` move away from their source, and
  two notes of `Id, 52` after different sources are combined. `Ibíd.` isn't noticed either.
- With `--references`, a reference can be half renumbered: `See notes 1 & 2` became `notes 2 & 2`,
  and `notes 1—3`, with an em dash, became `notes 2—3`. `Smith, n 1, 45`, `Smith (cited in n. 1)`,
  `text accompanying note 2` and `Smith, *Mills*, pt. 2 (n 1) 4` keep their old numbers.
- Two lines of `~~~` between scenes make a block of code, so the markers between them keep their old
  labels and lead to other notes. The only sign is a warning if a note becomes unused. A marker
  between TeX quotes does the same when its note is used elsewhere.
- A marker in a `<!-- comment -->` counts, so an ibid. may stay after a note that no reader sees.
- `Smith, *Mills*, 1205.` and `Ibid., 45.` give `Smith, *Mills*, 1205, 45.`, since 1205 is a year.
- An ibid. for a collection copies the earlier item too. After `Smith, "Wages," in *Essays*, 45.`,
  Jones's essay "in ibid." is placed inside Smith's.
- After `ch. 2, §4`, `Ibid., 5` loses its chapter, and after `art 6`, `Ibid., s 1` its article.
  After `p. 45, table 3`, `Ibid., table 4` keeps page 45.
- `Wages fell by 5 per cent.` is taken for a source, and `Smith, *Mills*, and Jones, *Owners*, 9.`
  for a single one.

## 2027-01-07, at 373849b (a second look at the same code)
I looked where the review above didn't, with about 300 cases by hand: the words on either side of
a page or an ibid., authors' initials, chains of ibids, headings, Markdown around the notes, and
references in prose and in notes. 40,000 random files of Markdown fragments, with each mix of
`--references` and `--per-chapter`, gave no panic. Those that exited with 0 came through a second
run unchanged, unless it combined notes. Books of 3,000 chapters, of 20,000 references on one line,
and of 20,000 notes that each lead to the next took under a second each. The five bugs above are
still open, and aren't repeated here.

### Bugs, worst first
Each exits with 0 and gives no warning, except where it says so.

**6. An author's initial P. or F. and a year are taken for a page, so two works become one.**

    a[^1] b[^3] c[^2]

    [^1]: Thompson, E. P. 1963, 45.
    [^2]: Ibid., 50.
    [^3]: Thompson, E. P. 1991, 7.

- Right: c leads to `Thompson, E. P. 1963, 50.` (rules 1 and 2). With `Smith, J. 1990, 45.` the
  year is kept.
- Got: `Ibid., 50.` stays, now after the work of 1991, and nothing is listed.
- Spelled out after `Thompson, E. P. 1963. *The Making*. London: Gollancz.`, it's
  `Thompson, E., 50.`, with no year or title. `Smith, F. 1990. *Mills*. London: Penguin.` gives
  `Smith, 50.` Two such ibids, from `Smith, P. 1990` and `Smith, P. 2001`, are combined (rule 4).
- With `--references`, `Smith, P. 1990 (n 1) 45` keeps its old number (rule 7).

**7. An ibid. after a citation in its own note is credited to the note before.**

    a[^1] b[^3] c[^2]

    [^1]: Smith, *Mills*, 45.
    [^2]: Jones (1985) disagrees; see ibid., 9.
    [^3]: Lee, *Looms*, 2.

- Right: the ibid. means Jones, and NOTES says that it's left as it is, with a warning. That's what
  happens with `Jones, *Owners*, disagrees; see ibid., 9.`
- Got: `Jones (1985) disagrees; see Smith, *Mills*, 9.`, listed as spelled out.
- It's the same for `Jones 1985; ibid., 9.`, `Jones, "Wages," says otherwise (ibid., 9).`,
  `Jones's *Owners* disagrees; see ibid., 9.` and
  `Roe v. Wade, 410 U.S. 113 (1973); ibid. at 120.`

**8. The part of a citation that comes after its page is lost, so an ibid. changes its source.**

    a[^1] b[^3] c[^2]

    [^1]: Diary, p. 45, Smith Papers.
    [^2]: Ibid., p. 50.
    [^3]: Diary, p. 7, Jones Papers.

- Right: c leads to p. 50 of the diary in the Smith Papers, or there's a warning (rules 1 and 2).
  NOTES says that sources are the same only if their words are.
- Got: `Ibid., p. 50.` stays, now after Jones's diary, and nothing is listed.
- Spelled out, it's `Diary, p. 50.`, and two of those from the two diaries are combined (rule 4).
- It also stays when it moves from `*The Times*, p. 3, May 1850.` to `*The Times*, p. 2, August
  1871.`, from `p. 45 (French edition)` to `p. 7 (English edition)`, and from
  `[Report, p. 45](https://a.example/1).` to `[Report, p. 7](https://b.example/2).`
- After `The figures are on p. 45 of *Mills*.`, it's spelled out as `The figures are on, p. 50.`
  After `*The Times*, p. 3, 4 May 1850, evening edition.`, it has no date.

**9. A heading such as "Chapter summary" begins a chapter, so markers get the wrong notes.**

    # One

    a[^1] b[^2]

    ## Chapter summary

    c[^2]

    [^1]: Smith, *Mills*, 45.
    [^2]: Jones, *Owners*, 9.

    # Two

    d[^1] e[^2]

    ## Chapter summary

    f[^1]

    [^1]: Green, *Hands*, 7.
    [^2]: Lee, *Looms*, 2.

- Right: with `--per-chapter` the file is unchanged, as it is with `## Summary`. That heading is
  below `--chapter-level`, and doesn't read like "Chapter 3".
- Got: b leads to Lee, not Jones, and d to Smith, not Green (rule 1). That happens with no option
  too. The exit code is 1, with four warnings to "check that it's its own", but the file is written.
- If the labels don't start again, `--per-chapter` restarts at the summary, and exits with 0.
- A book whose labels start again, with each chapter's notes under `## Chapter Notes`, is refused.

**10. A part named by one ibid. is lost by the next, which is sent to a different page.**

    a[^1] b[^2] c[^4] d[^3]

    [^1]: *Report*, p. 9.
    [^2]: Ibid., Minutes of Evidence, p. 7.
    [^3]: Ibid., p. 9.
    [^4]: Lee, *Looms*, 2.

- Right: d leads to `*Report*, Minutes of Evidence, p. 9.`, or there's a warning (rules 1 and 4).
  The place has a page, so README says that what stands before it is kept. `Appendix II` is.
- Got: `d[^1]`, and "combined [^3] with [^1]". It's the same with `Ibid., Appendix B, p. 7.`
- After `*Papers*, Smith to Jones, p. 4.` and `Ibid., Brown to Lee, p. 7.`, `Ibid., p. 9.` goes back
  to the first letter: `*Papers*, Smith to Jones, p. 9.`

**11. The start of a remark after an ibid. is taken for its place, and the page is lost.**

    a[^1] b[^3] c[^2]

    [^1]: Smith, *Mills*, 45.
    [^2]: Ibid. Table 2, by contrast, omits women.
    [^3]: Lee, *Looms*, 2.

- Right: `Smith, *Mills*, 45. Table 2, by contrast, omits women.`, or a warning (rule 1).
- Got: `Smith, *Mills*, Table 2, by contrast, omits women.`, listed as spelled out. If note 3 is
  `Smith, *Mills*, 99.`, the ibid. stays after it, and nothing is listed.
- The page is also lost from `Ibid. Chapter 3, however, says the opposite.` and
  `Ibid., 12 per cent were women.`
- `Ibid., i.e. the second edition.` is page i, so the next `Ibid.` becomes `Smith, *Mills*, i.`

### For the owner to decide
These follow README or NOTES, or look deliberate. Each could hurt, and none gets a warning.
- If prose paragraphs begin with a tab, one that comes after a note becomes part of that note. So
  does a list, a `>` quotation, an underlined heading, `</details>` or `:::` on the line straight
  after a note. They then move with it. A second paragraph indented by two spaces is left behind.
- A paragraph such as `Chapter 3 I leave for later.` begins a chapter.
- Notes that lean on the one before in other words are combined: two of `See previous note.`, of
  `Same source, p. 5.` or of `P. 5.`, after different sources.
- An ibid. after `Ibid., chapter two.` is combined with the old page's note. `Ibid., title page.`
  and `Ibid., n.p.` keep the old page when they're spelled out.
- A page inside brackets or italics gives a broken note. `Ibid., p. 50.` becomes
  `[@smith1990, p. 50.` after `[@smith1990, p. 45].`, and `*Smith, Mills, p. 45,* p. 50.` after
  `*Smith, Mills, p. 45.*`
- `Many agree (Smith 1990; Jones 1985).` and `Smith 1990, 45, Jones 1985, 7.` count as one source.
- With `--references`, `Compare note 1 with note 2 above` became `Compare note 1 with note 1 above`.
  `See below, at n 1` and `See further n 1` keep their old numbers, and so does the reference in
  `Smith (1990) 45 (n 1)` or `Brown, *Mills*, ii (n 1) 45`. In a note, `See below (note 1)` keeps
  "below" when that's untrue.
