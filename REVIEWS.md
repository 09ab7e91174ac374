# Reviews

## 2027-01-07, at e7db7c5
I read the code and its claims, and ran the built program on about 350 cases by hand: styles of
citation before an ibid., pairs of notes that differ in punctuation, references, chapters, comments
and fences. I also tried saving over the input, through a link and to a full disk, a file cut short,
and piping the program into itself. 264,000 files of random citation fragments gave no panic. Books
of 20,000 notes, and single notes of up to 2 MB, took under a second each. I found no fault in the
numbering, in saving, or in the ticket's own cases for combining.

### Bugs, worst first
Each of these exits with 0, and gives no warning.

**1. A volume or a date in plain figures is lost, so an ibid. moves to another volume or issue.**

    a[^1] b[^3] c[^2]

    [^1]: *Annual Register*, 12, p. 45.
    [^2]: Ibid., p. 50.
    [^3]: *Annual Register*, 30, p. 7.

- Right: c leads to `*Annual Register*, 12, p. 50.`, or there's a warning (rules 1 and 2). The 12
  can't be a page, since `p. 45` follows it.
- Got: `Ibid., p. 50.` stays, now after volume 30, and nothing at all is listed.
- With `*The Times*, 4.5.1850, p. 3.` and `*The Times*, 9.8.1871, p. 2.` as notes 1 and 3, it stays
  too, and moves to the issue of 1871.
- With `Jones, *Owners*, 9.` as note 3, it's spelled out as `*Annual Register*, p. 50.`, with no
  volume. Two such ibids, from volumes 12 and 30, are then combined (rule 4). The 12 of APA's
  `Smith, J. (1990). Wages. *Economica*, 12, 45–67.` is dropped too.

**2. Some places after an ibid. aren't read, so a marker is sent to the old page.**

    a[^1] b[^2] c[^4] d[^3]

    [^1]: Smith, *Mills*, p. 45.
    [^2]: Ibid., app. B.
    [^3]: Ibid.
    [^4]: Jones, *Owners*, 9.

- Right: d leads to appendix B, as it leads to appendix 2 after `Ibid., app. 2.` (rules 1 and 4).
- Got: `d[^1]`, which is p. 45, and "combined [^3] with [^1]".
- It's the same if note 2 is `Ibid., appendix B.` or `Ibid., table A.`, though README lists both
  units. It's the same for `Ibid., p. xc.`, though NOTES says a roman numeral after "p." is a page,
  and `p. lxxx` works. It's the same for `See ibid., Preface.` and `ibid., Preface.`, though README
  says such words replace the page, and NOTES that an ibid. counts in any case and anywhere.
- When note 2 is itself spelled out, it gains the old page: `Smith, *Mills*, 45, app. B.`

**3. A note's second paragraph is given to another note, if it begins like a chapter's title.**

    a[^2] b[^1]

    [^1]: Smith, *Mills*, 45.
    [^2]: Jones, *Owners*, 9.

        Chapter 4: the figures are all there.

- Right: the paragraph moves with Jones, as `Chapter 4 has the figures.` does. NOTES says that a
  note takes in the indented paragraphs after it, and no option was given.
- Got: Jones moves up without it, and it now ends Smith's note. Nothing is listed.
- Under a note that isn't the last, `Chapter 4 “Wages” has the figures.` is left in the prose.

**4. A second source after a semicolon is missed, if its author doesn't begin with A to Z.**

    a[^1] b[^3] c[^2]

    [^1]: Smith 1990, 45.
    [^2]: Ibid., 50.
    [^3]: Smith 1990, 7; de Vries 1985.

- Right: `Smith 1990, 50.` Ibid. only survives after a single source (SPEC), and NOTES says that a
  semicolon between citations makes several.
- Got: `Ibid., 50.` stays, straight after de Vries, and nothing is listed.
- In the old order, `Ibid., 50.` after `Smith 1990, 45; de Vries 1985.` is credited to Smith, where
  after `; Vries 1985.` it's marked as unclear. `; Özbek 2008.`, `; Özbek, “Wages.”` and
  `; https://a.example/report.` are missed too.

**5. A place in the full note is kept beside the ibid.'s new one.**

    a[^1] b[^3] c[^2]

    [^1]: *OED*, s.v. "mill".
    [^2]: Ibid., s.v. "loom".
    [^3]: Jones, *Owners*, 9.

- Right: `*OED*, s.v. "loom".`, or the warning that NOTES promises when a page is added to a source
  that may have one in its words.
- Got: `*OED*, s.v. "mill", s.v. "loom".`, listed as spelled out.
- Likewise `Plato, *Republic* 514a.` and `Ibid., 520c.` give `Plato, *Republic* 514a, 520c.`, and
  `Smith, *Mills*, p. xciv.` and `Ibid., p. 4.` give `Smith, *Mills*, p. xciv, p. 4.`

### For the owner to decide
These follow the ticket, README or NOTES, or look deliberate. Each could hurt, and none gets a
warning unless it says so.
- Combining overlooks a leading decimal point, so `The rate was .5 per cent.` and `The rate was 5
  per cent.` become one note. So do `p. lx` and `pl. x`, `45n., 47` and `45n47`, `fol. 12, v` and
  `fol. 12v`, and `doi:10.1000/a.b` and `doi:10.1000/ab`.
- Shorthand with no full stop isn't noticed. `ib 52` and `id 52` move away from their source, and
  two notes of `Id, 52` after different sources are combined. `Ibíd.` isn't noticed either.
- With `--references`, a reference can be half renumbered: `See notes 1 & 2` became `notes 2 & 2`,
  and `notes 1—3`, with an em dash, became `notes 2—3`. `Smith, n 1, 45`, `Smith (cited in n. 1)`,
  `text accompanying note 2` and `Smith, *Mills*, pt. 2 (n 1) 4` keep their old numbers.
- Two lines of `~~~` between scenes make a block of code, so the markers between them keep their old
  labels and lead to other notes. The only sign is a warning if a note becomes unused. A marker
  between TeX quotes does the same when its note is used elsewhere.
- A marker in a `<!-- comment -->` counts, so an ibid. may stay after a note that no reader sees.
- `Smith, *Mills*, 1205.` and `Ibid., 45.` give `Smith, *Mills*, 1205, 45.`, since 1205 is a year.
- An ibid. for a collection copies the earlier item too. After `Smith, "Wages," in *Essays*, 45.`,
  Jones's essay "in ibid." is placed inside Smith's.
- After `ch. 2, §4`, `Ibid., 5` loses its chapter, and after `art 6`, `Ibid., s 1` its article.
  After `p. 45, table 3`, `Ibid., table 4` keeps page 45.
- `Wages fell by 5 per cent.` is taken for a source, and `Smith, *Mills*, and Jones, *Owners*, 9.`
  for a single one.
