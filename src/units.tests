// Checks that an ibid. keeps the larger units of a place such as "ch. 2, §4".
import ./helpers { expect_mended, last_spelled, markers_of, reordered, warnings }

test "an ibid. that gives a section doesn't stay after another chapter" {
  chapter_2 = "Locke, *Essay*, bk. 2, ch. 2, §4."
  chapter_3 = "Locke, *Essay*, bk. 2, ch. 3, §1."
  expect_mended(
    [chapter_2, "Ibid., §5.", chapter_3],
    [1, 3, 2],
    [chapter_2, chapter_3, "Locke, *Essay*, bk. 2, ch. 2, §5."],
  )
}

test "a column keeps its page, and a page keeps its part but not its chapter" {
  times = "*The Times*, 4 May 1850, p. 2, col. 1."
  smith = "Smith, *Mills*, pt. 2, p. 45."
  jones = "Jones, *Owners*, ch. 3, p. 9."
  expect_mended(
    [times, "Ibid., col. 4.", smith, "Ibid., p. 46.", jones, "Ibid., p. 80."],
    [1, 3, 5, 2, 4, 6],
    [
      times,
      smith,
      jones,
      "*The Times*, 4 May 1850, p. 2, col. 4.",
      "Smith, *Mills*, pt. 2, p. 46.",
      "Jones, *Owners*, p. 80.",
    ],
  )
}

test "a smaller unit is added to a place, and a page drops a chapter's section" {
  times = "*The Times*, 4 May 1850, p. 2."
  locke = "Locke, *Essay*, ch. 2."
  act = "Equality Act 2010, sch 1."
  jones = "Jones, *Owners*, ch. 3, §2, p. 9."
  expect_mended(
    [times, "Ibid., col. 4.", locke, "Ibid., §5.", act, "ibid para 4.", jones, "Ibid., p. 80."],
    [1, 3, 5, 7, 2, 4, 6, 8],
    [
      times,
      locke,
      act,
      jones,
      "*The Times*, 4 May 1850, p. 2, col. 4.",
      "Locke, *Essay*, ch. 2, §5.",
      "Equality Act 2010, sch 1, para 4.",
      "Jones, *Owners*, p. 80.",
    ],
  )
}

test "a § is added to an article, and a page drops a chapter's paragraph" {
  smith = "Smith, *Mills*, ch. 3, para. 2, p. 9."
  expect_mended(
    ["ECHR, art 6.", "Ibid., § 1.", smith, "Ibid., p. 80."],
    [1, 3, 2, 4],
    ["ECHR, art 6.", smith, "ECHR, art 6, § 1.", "Smith, *Mills*, p. 80."],
  )
}

// The reader below is written from the owner's words, and shares nothing with the program.
// Each of these is the labels of a place, from the largest unit down.
const schemes: List<Text> = [
  "ch. |§",
  "art |§ ",
  "p. |col. ",
  "pt. |p. ",
  "p. |n. ",
  "fol. |l. ",
  "app. |table ",
  "sch |part |para ",
  "pt. |chap. |sec. |¶",
  "part |chapter |p. |line ",
  "pt. |ch. |para. |p. ",
]

// A `start` of none is a bare "Ibid.". Otherwise an ibid. gives the units from that one down.
type Pick = Int where 1 <= it <= 2
type Depth = Int where 0 <= it <= 3
type Form = full(Pick) | ibid(Depth?)
data Drawn { form: Form, numbers: [Pick; 4], has_bare_page: Bool, position: u8 }
type Book = List<Drawn> where 2 <= it.size <= 7

fn wording(drawn: Drawn, labels: [Text]) -> Text {
  (opening, start) = match drawn.form {
    :full(work) => ("*Work {work}*", 0)
    :ibid(depth) => ("Ibid.", (depth else return "Ibid.") % labels.size)
  }

  var note: Text = opening
  for at in start..labels.size {
    // "para. 1, 2" would be two paragraphs.
    is_bare = drawn.has_bare_page and labels[at] == "p. " and not note.contains("para.")
    note.add(", {if is_bare { "" } else { labels[at][..] }}{drawn.numbers[at]}")
  }

  "{note}."
}

// Such as ["*Work 1*", "pt. 2", "p. 1"], for each note.
fn readings_of(notes: [Text]) -> List<List<Text>> {
  var found = List<List<Text>>()
  for note in notes {
    given = note.trim_suffix(".").split_text(", ").map(unit => {
      if unit[0].is_digit() { "p. {unit}" } else { "{unit}" }
    })

    if not note.starts_with("Ibid.") {
      found.push(given)
      continue
    }

    before = found.last() else panic("the first note is an ibid.")
    if given.size == 1 {
      found.push(before)
      continue
    }

    label = given[1].trim_end_chars(ascii_set("12"))
    above = before[..(before.find_where(unit => unit.starts_with(label)) else 1)]
    drops_chapter = label == "p. " and above.any(unit => unit.starts_with("ch"))
    kept = above.filter(
      unit => not (drops_chapter and (unit.starts_with("ch") or unit.starts_with("para")))
    )
    found.push(kept + given[1..])
  }

  found
}

test "whatever units a place has, each marker leads to the whole of it" (book: Book) {
  order = List.filled_by(book.size, at => at + 1).sorted_by(label => book[label - 1].position)
  for scheme in schemes {
    labels = scheme.split('|').map(label => "{label}")
    first = Drawn { ..book[0], form: :full(1) }
    old_notes = ([first] + book[1..]).map(drawn => wording(drawn, labels))
    before = readings_of(old_notes)
    after = readings_of(reordered(old_notes, order))
    numbers = markers_of(old_notes, order)
      .split(']')
      .filter_map(marker => { marker.trim_prefix("[^").to_int() })

    expect numbers.map(number => after[number - 1]) == order.map(label => before[label - 1])
    expect warnings(old_notes, order) == []
    if order.is_sorted() and after.size == before.size {
      expect reordered(old_notes, order) == old_notes
    }
  }
}

test last_spelled {
  "pt. 2, p. 45|, 46|, 47"                 => "pt. 2, 47."
  "pt. 2 p. 45|, 46"                       => "pt. 2, 46."
  "pt. 2, p. 45|, xii"                     => "pt. 2, xii."
  "pt. 2, 45|, at 46"                      => "pt. 2, at 46."
  "pt. 2, ch. 3, pp. 4, 7|, 80"            => "pt. 2, 80."
  "ch. 3, §2, p. 9|, p. 80"                => "p. 80."
  "pt. 1, ch. 3, sec. 2, p. 9|, 80"        => "pt. 1, 80."
  "ch. 3, para. 2, p. 9|, p. 80"           => "p. 80."
  "pt. 1, ch. 3, §1, ¶2, p. 9|, 80"        => "pt. 1, 80."
  "ch. 3, para. 2, p. 9|, para. 4"         => "ch. 3, para. 4."
  "para. 2, p. 9|, p. 80"                  => "para. 2, p. 80."
  "para. 2, ch. 3, p. 9|, p. 80"           => "para. 2, p. 80."
  "§2, p. 9|, p. 80"                       => "§2, p. 80."
  "§2, ch. 3, p. 9|, p. 80"                => "§2, p. 80."
  "45, col. 1|, Col. 2"                    => "45, Col. 2."
  "p. 2, col. 1|, 3"                       => "3."
  "ch. 2, §§4, 7|, §9|"                    => "ch. 2, §9."
  "ch. 2, §§4, 7|, 9"                      => "9."
  "ch. 2, §4, §7|, §9"                     => "ch. 2, §9."
  "ch. 2, sec. 4|, §5"                     => "ch. 2, §5."
  "ch. 2,\u{a0}§4, para. 1|, para. 2"      => "ch. 2,\u{a0}§4, para. 2."
  "art 6 § 1| para 3"                      => "art 6 para 3."
  "s 3, para 2|, §4"                       => "s 3, §4."
  "vol. 1, ch. 2, §4|, vol. 2, §5"         => "vol. 2, §5."
  "4 May 1850, p. 2, col. 1|, 5 May 1850"  => "5 May 1850."
  "p. 45 n. 2|, n. 3"                      => "p. 45 n. 3."
  "p. 45|, n. 2|, n. 3|"                   => "p. 45, n. 3."
  "p. 45|, note 3 has more"                => "p. 45, note 3 has more."
  "ch. 2|, §5"                             => "ch. 2, §5."
  "pt. 1, ch. 2|, sec. 5|, §6"             => "pt. 1, ch. 2, §6."
  "p. 2|, col. 4|, col. 5"                 => "p. 2, col. 5."
  "ch. 1, 45|, l. 4"                       => "ch. 1, 45, l. 4."
  "art 6| para 4"                          => "art 6, para 4."
  "s 3 and sch 1| para 4"                  => "sch 1, para 4."
  "p. 2, col. 1|, l. 4"                    => "l. 4."
  "ch. 2, p. 9|, §5"                       => "§5."
  "ch. 2|, para. 5"                        => "para. 5."
  "art 6|, § 1"                            => "art 6, § 1."
  "art 6|, § 1|, § 2"                      => "art 6, § 2."
  "ch. 2, sec. 1, art. 6|, §§ 1–2"         => "ch. 2, sec. 1, art. 6, §§ 1–2."
  "s 3 and art 6|, § 1"                    => "art 6, § 1."
  "art 6| s 2"                             => "s 2."
  "p. 2|, Preface, my italics"             => "Preface, my italics. (check)"
  "pt. 2, p. 45|, fig. 3"                  => "fig. 3."
  "9 [45]| [47]"                           => "*A* [47]."
  "s 3 and sch 1| sch 2"                   => "sch 2."
  "s 3 and sch 1, para 2| para 3"          => "sch 1, para 3."
  "p. 2, col. 1 and p. 3, col. 4|, col. 5" => "p. 2, col. 5. (check)"
  "p. 2, col. 1 and p. 3, col. 4|, p. 5"   => "p. 5."
}

test "an ibid. doesn't stay after a list of places that only begins with its own" {
  old_notes: List<Text> = [
    "*A*, p. 2, col. 1.",
    "Ibid., col. 5.",
    "*A*, p. 2, col. 2, p. 3, col. 4.",
  ]
  expect reordered(old_notes, [1, 3, 2]).last() == "*A*, p. 2, col. 5."
}

test "an ibid. stays after another note on the same chapter, or on any if it gives a page" {
  expect reordered(["*A*, ch. 2, §4.", "Ibid., §5.", "*A*, ch. 2, §9."], [1, 3, 2]).last()
    == "Ibid., §5."
  expect reordered(["*A*, ch. 2, p. 4.", "Ibid., 5.", "*A*, ch. 3, p. 90."], [1, 3, 2]).last()
    == "Ibid., 5."
}
