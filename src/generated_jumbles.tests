// Checks that random scraps of footnotes and references never crash the program, or lose any words.
import ./layout
import ./links
import ./manuscript
import ./renumber { Settings, renumber }

const footnote_scraps: List<Text> = [
  "\n[^1]: ",
  "\n[^2]: ",
  "\n[^3a]: ",
  "\n[^1]: A, 4.\n[^2]: Ibid",
  "[^1]",
  "[^2]",
  "[^3a]",
  "\n",
  "\n\n",
  "\n# H\n",
  "\n```\n",
  "    ",
  "\r\n",
  "Ibid.",
  "ibid",
  ", ",
  " ",
  ".",
  "; ",
  ":",
  "(",
  ")",
  "*",
  "“",
  "”",
  "`",
  "é",
  "–",
  "\u{a0}",
  "p. ",
  "vol. ",
  "4",
  "1990",
  "ii",
  "II",
  "May ",
  "Sept.",
  "4 May 1850",
  "s ",
  "art 5",
  "para ",
  "ch. 2",
  "§",
  "n. ",
  "(a)",
  "[",
  "]",
  "[47]",
  " at ",
  " and ",
  "Smith",
  "see ",
  "\\",
  "<i>",
  "</i>",
]

fn check_jumble(jumble: Str, per_chapter: Bool) {
  book = "{jumble}\n\n[^last]: The end."
  outcome = renumber(book, Settings { per_chapter }) catch e {
    match e {
      links.Ambiguous(marker) => expect book.count("[^{marker.label}]:") > 1
      renumber.HiddenMarker(marker) => {
        after = book.lines()[marker.line - 1].cut('`').1 else panic("the line has a backtick")
        expect book.contains("[^{marker.label}]:")
        expect after.cut_last('`').0.contains("[^{marker.label}]")
      }
      layout.TangledFence(fence) => {
        expect book.lines()[fence.line - 1].trim_start().starts_with("```")
        notes = manuscript.read(book).notes
        expect notes.any(note => note.lines.any(line => line.number == fence.line))
      }
    }

    return
  }

  expect outcome.text.contains("]: The end.") and not outcome.text.has(0)
}

test "no jumble of footnote syntax crashes it, or loses a note" (
  picks: List<u8>,
  per_chapter: Bool,
) {
  check_jumble(
    picks.map(pick => footnote_scraps[Int(pick) % footnote_scraps.size]).join(""),
    per_chapter,
  )
}

test "a jumble may be refused for a fence in a note that two chapters need" {
  check_jumble("\n[^1]: \n```\n\n# H\n\n[^2]: [^1]", per_chapter: true)
}

const reference_scraps: List<Text> = [
  "(n 1)",
  "(n 9)",
  "see note 2",
  "nn 1–3",
  "notes 3",
  "n. 2",
  "note",
  "n",
  "1",
  "3a",
  " and ",
  "–",
  "-",
  "—",
  "above",
  "*supra*",
  "See ",
  "cf.",
  " of",
  " ",
  " ",
  ", ",
  ".",
  "; ",
  "(",
  ")",
  "*",
  "<i>",
  "“",
  ",”",
  "'",
  "`",
  "\\",
  "\n",
  "\r\n",
  "\n> ",
  "\n\n    ",
  "é",
  "\u{a0}",
  "Ibid.",
  "Ibid., ",
  "ibid ",
  "Smith",
  "p. 45",
  "4 May 1850",
  "[^2]",
  "[^9]",
  "r",
  "m",
]

// Each ibid. copies its source, so a longer jumble can spell out to megabytes.
type Picks = List<u8> where it.size <= 60

fn jumble_of(picks: [u8]) -> Text {
  picks.map(pick => reference_scraps[Int(pick) % reference_scraps.size]).join("")
}

// Leaves out all that a label, or a list of them, is made of.
fn without_labels(text: Str) -> List<u8> {
  text
    .replace("missing", "")
    .replace("–", "").bytes
    .filter(byte => byte is not '0'..='9' | '-' | ',' | ' ')
}

test "no jumble of references crashes it, or changes the words of the prose" (picks: [Picks; 4]) {
  prose = "[^3][^1][^4][^2] {jumble_of(picks[0])}."
  book = "{prose}\n\n[^1]: {jumble_of(picks[1])}.\n[^2]: {jumble_of(picks[2])}.\n"
    + "[^3]: Ibid.{jumble_of(picks[3])}.\n[^4]: Ibid.\n"
  outcome = renumber(book, Settings { references: true })
  expect not outcome.text.has(0) and outcome.notices.all(notice => not notice.message.has(0))
  expect without_labels(outcome.text).starts_with(without_labels(prose))
}
