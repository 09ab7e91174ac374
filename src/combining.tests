// Checks which notes are combined when they differ in full stops, commas and spaces.
import ./helpers { expect_mended, file_of, warnings }
import ./links
import ./renumber { Outcome, Notice, Settings, renumber }

fn told(line: Int, message: Str) -> Notice { Notice { line, message, needs_attention: false } }

// Whichever comes first stays as it was typed, and the writer is told of the other.
fn expect_combined(one: Str, other: Str) {
  expect renumber(file_of([one, other], [1, 2])) == Outcome {
    text: file_of([one], [1, 1]),
    notices: [told(4 + one.count("\n"), "combined [^2] with [^1], now [^1]")],
  }

  expect renumber(file_of([one, other], [2, 1])) == Outcome {
    text: file_of([other], [1, 1]),
    notices: [told(3, "combined [^1] with [^2], now [^1]")],
  }
}

fn expect_apart(one: Str, other: Str) {
  file = file_of([one, other], [1, 2])
  expect renumber(file) == Outcome { text: file, notices: [] }
}

const smith = "Smith, *Mills*, p. 45."
const jones = "Jones, *Owners*, p. 9."

test "full stops, commas and spaces are overlooked" {
  expect renumber(file_of([smith, jones, "Smith, *Mills*, p.45"], [1, 2, 3])) == Outcome {
    text: file_of([smith, jones], [1, 2, 1]),
    notices: [told(5, "combined [^3] with [^1], now [^1]")],
  }
}

test "the note that comes first in the new order stays, with its own punctuation" {
  full = "E. P. Thompson, *The Making* (London, 1963), 45."
  spare = "EP Thompson, *The Making* (London 1963) 45"
  expect renumber(file_of([full, jones, spare], [3, 2, 1])) == Outcome {
    text: file_of([spare, jones], [1, 2, 1]),
    notices: [told(3, "combined [^1] with [^3], now [^1]")],
  }
}

test "every kind of space is overlooked" {
  space = each("", "  ", "\t", "\n  ", "\u{a0}", "\u{2009}", "\u{202f}", "&nbsp;")
  expect_combined(smith, smith.replace(" ", space))
  expect_combined("Smith, pp. 4, 5.", "Smith, pp. 4,{space}5.")
}

test "capitals, italics and other punctuation still count" {
  others: List<Text> = ["Smith, Mills, p. 45.", "SMITH, *Mills*, p. 45.", "Smith: *Mills*, p. 45."]
  expect renumber(file_of([smith] + others + ["Smith *Mills* p 45"], [1, 2, 3, 4, 5])).text
    == file_of([smith] + others, [1, 2, 3, 4, 1])
  expect_apart("Smith, pp. 4–5.", each("Smith, pp. 4-5.", "Smith; pp. 4–5.", "Smith (pp. 4–5)."))
}

test "an ibid. is compared as it would be spelled out" {
  work = "Endicott, *Administrative Law* (OUP 2009)"
  old_notes: List<Text> = ["{work} 45.", "ibid 52.", jones, "{work} 52."]
  expect renumber(file_of(old_notes, [1, 4, 3, 2])) == Outcome {
    text: file_of(["{work} 45.", "{work} 52.", jones], [1, 2, 3, 2]),
    notices: [told(4, "combined [^2] with [^4], now [^2]")],
  }

  expect_mended(old_notes, [1, 3, 2, 4], ["{work} 45.", jones, "{work}, 52."])
}

test "an ibid. stays only after a note whose source has the very same words" {
  expect_mended([smith, "Smith, *Mills*, p.45", "Ibid., 52."], [1, 2, 3], [smith, "Ibid., 52."])
  expect_mended(
    [smith, "Smith *Mills* p 45", "Ibid., 52."],
    [1, 2, 3],
    [smith, "Smith *Mills*, 52."],
  )
}

test "an unused note is still set aside" {
  unused = "Smith, *Mills*, p 45."
  old_notes: List<Text> = [smith, "Smith, *Mills*, p.45", "Ibid., p. 52.", unused]
  expect renumber(file_of(old_notes, [1, 2, 3])) == Outcome {
    text: file_of([smith, "Ibid., p. 52.", unused], [1, 1, 2]),
    notices: [
      told(4, "combined [^2] with [^1], now [^1]"),
      Notice { line: 6, message: "note [^4] is unused, and is kept as [^3]" },
    ],
  }
}

test "so is one that's empty or in doubt" {
  (one, other) = each(("", "."), ("Smith, op. cit., 5.", "Smith, op cit, 5"))
  file = file_of([one, other], [1, 2])
  expect renumber(file).text == file
}

test "a reference takes the number of the note that stays" {
  act = "Human Rights Act 1998, s 3(1)."
  old_notes: List<Text> = [
    act,
    jones,
    "Human Rights Act 1998, s. 3(1).",
    "On this duty, see note 3 above.",
  ]
  expect renumber(file_of(old_notes, [1, 2, 3, 4]), Settings { references: true }) == Outcome {
    text: file_of([act, jones, "On this duty, see note 1 above."], [1, 2, 1, 3]),
    notices: [told(5, "combined [^3] with [^1], now [^1]")],
  }
}

test "notes are only combined within a chapter, if each is numbered from 1" {
  wages = "# Wages\n\nA.[^1] B.[^2]\n\n[^1]: {smith}\n[^2]: Smith, *Mills*, p.45\n\n"
  hours = "# Hours\n\nC.[^3]\n\n[^3]: Smith, *Mills*, p 45.\n"
  expect renumber(wages + hours, Settings { per_chapter: true }) == Outcome {
    text: "# Wages\n\nA.[^1] B.[^1]\n\n[^1]: {smith}\n\n{hours.replace("3", "1")}",
    notices: [told(6, "combined [^2] with [^1], now [^1]")],
  }
}

test "two notes with one label are combined if they're identical, and otherwise refused" {
  expect renumber("[^7]\n\n[^7]: A, 4, 5.\n[^7]: A 4,5\n").text == "[^1]\n\n[^1]: A, 4, 5.\n"
  expect renumber("[^7]\n\n[^7]: A, 4, 5.\n[^7]: A, 45.\n") fails links.Ambiguous { .. }
}

test "notes aren't combined if their punctuation gives them different numbers" {
  (one, other) = each(
    ("pp. 4, 5", "pp. 45"),
    ("pp. 4,5", "pp. 45"),
    ("vol. 1, 23", "vol. 12, 3"),
    ("para 1.23", "para 12.3"),
    ("§ 3.2", "§ 32"),
    ("§ 3.2", "§ 3, 2"),
    ("§ 3. 2", "§ 3, 2"),
    ("vol. 2.3", "vol. 2, 3"),
    ("pp. 1, 204", "pp. 1,204"),
    ("pp. 1, 204", "pp. 1204"),
    ("1,850", "1850"),
    ("May 4, 1850, 3", "May 4, 18503"),
  )

  expect_apart("Smith, *Mills*, {one}.", "Smith, *Mills*, {other}.")
}

test "punctuation between numbers is overlooked if it leaves them the same" {
  (one, other) = each(
    ("pp. 4, 5", "pp 4,5"),
    ("pp. 4, 5", "pp 4 5"),
    ("May 4, 1850, 345", "May 4 1850,345"),
    ("1963. 45", "1963, 45"),
    ("vol. 2. 45", "vol 2, 45"),
    ("§ 3. 2", "§3.2"),
    ("p. 1,204", "p 1204"),
    ("§§ 1,204–1,210", "§§1204–1210"),
    ("2,204", "2204"),
    ("2: 45", "2:45"),
    ("p. 45, n. 3", "p 45n3"),
  )

  expect_combined("Smith, *Mills*, {one}.", "Smith, *Mills*, {other}.")
}

test "roman numerals and subsections don't run together either" {
  (one, other) = each(
    ("pp. x, ii", "pp. xii"),
    ("ppxi, i", "pp xii"),
    ("volX, I", "vol XI"),
    ("pp. x, iiff", "pp. xiiff"),
    ("ii. i. 4", "iii. 4"),
    ("ii. xii", "ii, xii"),
    ("II. I. 4", "III. 4"),
    ("V. I", "VI"),
    ("V. I. II", "VI. II"),
    ("vol. X, I, 3", "vol. XI, 3"),
    ("Henry V, I", "Henry VI"),
    ("l, 45", "l. 45"),
    ("s 3(1), (2)", "s 3(1)(2)"),
    ("s 3(1)(h), (i)", "s 3(1)(h) (i)"),
  )

  expect_apart("Smith, *Mills*, {one}.", "Smith, *Mills*, {other}.")
}

test "initials and other words that look like those are combined" {
  (one, other) = each(
    ("V. I. Lenin", "VI Lenin"),
    ("C. L. R. James", "CLR James"),
    ("Wedgwood, C. V.", "Wedgwood CV"),
    ("L.C.C.", "LCC"),
    ("N.I.V.", "NIV"),
    ("A v. I", "A v I"),
    ("Smith (1990), (HL)", "Smith (1990) (HL)"),
    ("Smith (ed), (1990)", "Smith (ed.) (1990)"),
  )

  expect_combined("{one}, *Mills*, 45.", "{other}, *Mills*, 45.")
}

test "so are numerals and subsections that stay the same" {
  (one, other) = each(
    ("pp. x, xii", "pp x xii"),
    ("vol. ii. 345", "vol.ii, 345"),
    ("vol. II, I", "vol II I"),
    ("vol. ii. xii", "vol ii, xii"),
    ("pl. ii", "pl ii"),
    ("c. ii", "c ii"),
    ("l. 45", "l 45"),
    ("s 3(1), (2)", "s. 3 (1),(2)"),
    ("s 3(1)(a)", "s. 3 (1) (a)"),
  )

  expect_combined("Smith, *Mills*, {one}.", "Smith, *Mills*, {other}.")
}

test "a full stop inside a web address counts" {
  (one, other) = each(
    ("https://a.example/report.a", "https://a.example/reporta"),
    ("<https://ab.c.example>", "<https://a.bc.example>"),
    ("www.mills.example/4,567", "www.mills.example/4567"),
  )

  expect_apart("Smith, *Mills*, {one}", "Smith, *Mills*, {other}")
}

test "the punctuation around a web address doesn't" {
  address = each("https://a.example/x.pdf", "<https://a.example>", "www.a.example")
  expect_combined("Smith, *Mills*, {address}.", "Smith *Mills* {address}")
  expect_combined("Smith, {address}, p.45.", "Smith {address} p. 45")
  expect_combined("Smith, [*Mills*]({address}),p.45.", "Smith [*Mills*]({address}) p. 45")
}

test "a decimal point with no digit before it counts, and so does a full stop in a DOI" {
  rates: List<Text> = ["The rate was .5%.", "The rate was 5%."]
  dois: List<Text> = ["Smith, doi:10.1000/a.bc", "Smith, doi:10.1000/ab.c"]
  expect renumber(file_of(rates + dois + ["The rate was .5%"], [1, 2, 3, 4, 5])) == Outcome {
    text: file_of(rates + dois, [1, 2, 3, 4, 1]),
    notices: [told(7, "combined [^5] with [^1], now [^1]")],
  }
}

test "wherever a number begins with its point, it isn't the same number without one" {
  (before, after) = each(
    ("", ""),
    ("It was ", "%."),
    ("It was\u{a0}", " per cent."),
    ("It was,\n  ", "."),
    ("It fell. ", " is low."),
    ("It fell (", "%)."),
    ("It fell [", "]."),
    ("It fell \{", "}."),
    ("So p<", "."),
    ("They were 4, ", "."),
    ("They were 4 ", "."),
  )

  number = each("5", "05", "204")
  note = "{before}.{number}{after}"
  expect_apart(note, "{before}{number}{after}")
  expect_apart(note, "{before}. {number}{after}")
  expect_combined(note, "{before}.{number} {after.trim_suffix(".")}".trim_end() + ",")
}

test "wherever a full stop or a comma is in an address, it counts" {
  prefix = each("https://doi.org/", "doi:", "DOI:", "doi: ", "(doi:", "doi.org/", "")
  name = "10.1000/ab(1)cd-2x"
  for at in "10.1000/".size..name.size {
    (start, rest) = ("Smith, {prefix}{name[..at]}", name[at..])
    expect_apart("{start}.{rest}", "{start}{rest}")
    expect_apart("{start}.{rest}", "{start},{rest}")
    expect_combined("{start}.{rest}, p.45.", "{start}.{rest} p. 45".replace("Smith,", "Smith"))
  }
}

test "a space after doi: doesn't, and nor does the punctuation after a name such as Doi" {
  expect_combined("Smith, doi:10.1000/a.bc.", "Smith doi: 10.1000/a.bc")
  expect_combined("Doi,T.,*Mills*,45.", "Doi, T., *Mills*, 45.")
}

test "markers in notes are still compared exactly" {
  lost = file_of(["A, 4.[^a.b]", "A, 4.[^ab]", "A 4 [^a.b]"], [1, 2, 3])
  expect renumber(lost).text == file_of(["A, 4.[^a.b]", "A, 4.[^ab]"], [1, 2, 1])
  linked = file_of(["A, 4.[^4]", "A 4 [^5]", "A 4 [^4].", "B.", "C."], [1, 2, 3])
  expect renumber(linked).text == file_of(["A, 4.[^3]", "A 4 [^4]", "B.", "C."], [1, 2, 1])
}

test "an ibid. that may have two pages doesn't lose its warning to a note that has both" {
  expect warnings(["Smith 45.", "Ibid., 52.", "Smith, 45, 52."], [1, 3, 2])
    == ["note [^2], now [^2], is combined, but check its page"]
  twin = each("Apollo 13, 52", "Apollo 13 52.")
  expect_mended(
    ["Apollo 13.", "Ibid., 52.", twin, jones],
    [1, 3, 4, 2],
    ["Apollo 13.", twin, jones],
  )
}

// The rest of this file draws each note as what it cites and how it's typed, so nothing here
// compares two texts as the program does. Each ~ is a gap that may be typed in any way, and each ^
// is one that needs a comma or a space. Many of these places have the same letters and digits.
const works: List<Text> = ["E~P~Thompson~*The~Making*~(London~1963)", "V~I~Lenin~*The~State*"]

const places: List<Text> = [
  "pp~1^23", "pp~12^3", "pp~123", "pp~1.23", "pp~12.3", "pp~1^2^3", "pp~x^ii", "pp~xii", "pp~xi^i",
  "s~3~(1)~(2)", "s~3~(1)~,~(2)",
]

const any_gap: List<Text> = [" ", "", ". ", ".", "\u{a0}", " \t"]
const parting_gap: List<Text> = [", ", ",", " ", " , "]

type Work = Int where 0 <= it <= 1
type Place = Int where 0 <= it <= 10
data Typed { work: Work, place: Place, habits: [u8; 16], position: u8 }
type TypedNotes = List<Typed> where 2 <= it.size <= 12

fn Typed.wording(self) -> Text {
  var text = "", gaps = 0
  for char in "{works[@work]}^{places[@place]}~".chars {
    if char is not '~' | '^' {
      text.push_char(char)
      continue
    }

    choices = if char == '~' { any_gap } else { parting_gap }
    text.add(choices[Int(@habits[gaps]) % choices.size])
    gaps += 1
  }

  text
}

test "however they're typed, notes are combined just if they cite the same place" (
  book: TypedNotes,
) {
  labels = List.filled_by(book.size, at => at + 1).sorted_by(label => book[label - 1].position)
  var staying = List<Typed>(), numbers = List<Int>(), combined_lines = List<Int>()
  for label in labels {
    note = book[label - 1]
    if staying.find_where(other => (other.work, other.place) == (note.work, note.place))
        is some(at) {
      numbers.push(at + 1)
      combined_lines.push(label + 2)
    } else {
      staying.push(note)
      numbers.push(staying.size)
    }
  }

  outcome = renumber(file_of(book.map(note => note.wording()), labels))
  expect outcome.text == file_of(staying.map(note => note.wording()), numbers)
  expect outcome.notices.map(notice => notice.line) == combined_lines.sorted()
  expect outcome.notices.all(notice => {
    notice.message.starts_with("combined") and not notice.needs_attention
  })
}
