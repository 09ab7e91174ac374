// Checks that an ibid. keeps the larger units of a place such as "ch. 2, §4".
import ./helpers { expect_mended, markers_of, reordered, warnings }

test "an ibid. that gives a section doesn't stay after another chapter" {
  chapter_2 = "Locke, *Essay*, bk. 2, ch. 2, §4."
  chapter_3 = "Locke, *Essay*, bk. 2, ch. 3, §1."
  expect_mended(
    [chapter_2, "Ibid., §5.", chapter_3],
    [1, 3, 2],
    [chapter_2, chapter_3, "Locke, *Essay*, bk. 2, ch. 2, §5."],
  )
}

test "a column keeps its page, and a page keeps its part but not its chapter" {
  times = "*The Times*, 4 May 1850, p. 2, col. 1."
  smith = "Smith, *Mills*, pt. 2, p. 45."
  jones = "Jones, *Owners*, ch. 3, p. 9."
  expect_mended(
    [times, "Ibid., col. 4.", smith, "Ibid., p. 46.", jones, "Ibid., p. 80."],
    [1, 3, 5, 2, 4, 6],
    [
      times,
      smith,
      jones,
      "*The Times*, 4 May 1850, p. 2, col. 4.",
      "Smith, *Mills*, pt. 2, p. 46.",
      "Jones, *Owners*, p. 80.",
    ],
  )
}

// The reader below is written from the owner's words, and shares nothing with the program.
// Each of these is the labels of a place, from the largest unit down.
const schemes: List<Text> = [
  "ch. |§",
  "p. |col. ",
  "pt. |p. ",
  "p. |n. ",
  "fol. |l. ",
  "app. |table ",
  "sch |part |para ",
  "pt. |chap. |sec. |¶",
  "part |chapter |p. |line ",
]

// A `start` of none is a bare "Ibid.". Otherwise an ibid. gives the units from that one down.
type Pick = Int where 1 <= it <= 2
type Depth = Int where 0 <= it <= 3
type Form = full(Pick) | ibid(Depth?)
data Drawn { form: Form, numbers: [Pick; 4], has_bare_page: Bool, position: u8 }
type Book = List<Drawn> where 2 <= it.size <= 7

fn wording(drawn: Drawn, labels: [Text]) -> Text {
  (opening, start) = match drawn.form {
    :full(work) => ("*Work {work}*", 0)
    :ibid(depth) => ("Ibid.", (depth else return "Ibid.") % labels.size)
  }

  var note: Text = opening
  for at in start..labels.size {
    is_bare = drawn.has_bare_page and labels[at] == "p. "
    note.add(", {if is_bare { "" } else { labels[at][..] }}{drawn.numbers[at]}")
  }

  "{note}."
}

// Such as ["*Work 1*", "pt. 2", "p. 1"], for each note.
fn readings_of(notes: [Text]) -> List<List<Text>> {
  var found = List<List<Text>>()
  for note in notes {
    given = note.trim_suffix(".").split_text(", ").map(unit => {
      if unit[0].is_digit() { "p. {unit}" } else { "{unit}" }
    })

    if not note.starts_with("Ibid.") {
      found.push(given)
      continue
    }

    before = found.last() else panic("the first note is an ibid.")
    if given.size == 1 {
      found.push(before)
      continue
    }

    label = given[1].trim_end_chars(ascii_set("12"))
    above = before[..(before.find_where(unit => unit.starts_with(label)) else 1)]
    found.push(above.filter(unit => not (label == "p. " and unit.starts_with("ch"))) + given[1..])
  }

  found
}

test "whatever units a place has, each marker leads to the whole of it" (book: Book) {
  order = List.filled_by(book.size, at => at + 1).sorted_by(label => book[label - 1].position)
  for scheme in schemes {
    labels = scheme.split('|').map(label => "{label}")
    first = Drawn { ..book[0], form: :full(1) }
    old_notes = ([first] + book[1..]).map(drawn => wording(drawn, labels))
    before = readings_of(old_notes)
    after = readings_of(reordered(old_notes, order))
    numbers = markers_of(old_notes, order)
      .split(']')
      .filter_map(marker => { marker.trim_prefix("[^").to_int() })

    expect numbers.map(number => after[number - 1]) == order.map(label => before[label - 1])
    expect warnings(old_notes, order) == []
    if order.is_sorted() and after.size == before.size {
      expect reordered(old_notes, order) == old_notes
    }
  }
}
