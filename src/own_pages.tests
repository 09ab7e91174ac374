// Checks references that follow a page which may be in the writer's own book.
import ./helpers { file_of }
import ./renumber { Settings, renumber }

// The text mustn't change, though note 1 becomes note 2.
fn warned_lines(words: Str, is_prose: Bool) -> Set<Int> {
  file = if is_prose {
    "[^2][^1]\nWages fell.\n{words}\n\n[^1]: a\n[^2]: b\n"
  } else {
    file_of([words, "b"], [2, 1])
  }

  outcome = renumber(file, Settings { references: true })
  expect outcome.text.contains(words)
  Set.of(outcome.notices.filter(notice => notice.needs_attention).map(notice => notice.line))
}

test "a reference after a page stays, with a warning if it has a direction" {
  words = each("See p. 45, n. 1 above.", "Wages fell (see above, p. 45 n. 1).")
  expect warned_lines(words, is_prose: each(false, true)) == Set.of([3])
}

table Page | words: Str {
  labeled  | "p. 45"
  range    | "pp. 45–46"
  onward   | "pp. 45ff."
  in_full  | "page 45"
  at_page  | "at 45"
  at_label | "at p. 45"
  roman    | "p. xii"
  units    | "ch. 2, p. 45"
  volume   | "vol. 2, p. 45"
}

table Gap  | text: Str {
  space    | " "
  comma    | ", "
  no_break | "\u{a0}"
  wrap     | ",\n  "
}

table Wording | words: Str {
  short       | "n. 1"
  bare        | "n 1"
  whole       | "note 1"
  plural      | "nn. 1–2"
  bracketed   | "(n. 1)"
}

table Pointer | word: Str {
  above       | "above"
  below       | "Below"
  supra       | "supra"
  infra       | "infra"
}

table Italics | open: Str | close: Str {
  plain       | ""        | ""
  stars       | "*"       | "*"
  bars        | "_"       | "_"
  tags        | "<i>"     | "</i>"
}

test "wherever its direction stands, a reference after a page is listed at its line" (
  page: Page,
  gap: Gap,
  wording: Wording,
  pointer: Pointer,
  beside: Gap,
  italics: Italics,
  is_prose: Bool,
) {
  (open, close, word) = (italics.open, italics.close, pointer.word)
  reference = "{gap.text}{wording.words}"
  for (lead, rest) in [
    ("See {page.words}", "{beside.text}{open}{word}{close}."),
    ("{open}See id. {page.words}{close}", "{beside.text}{word}."),
    ("See {open}{word}{close}{beside.text}{page.words}", "."),
    ("{open}See {word}{close}{beside.text}{page.words}", "."),
    ("{open}See {word}{beside.text}{page.words}{close}", "."),
  ] {
    line = 3 + "{lead}{gap.text}".count("\n")
    expect warned_lines("{lead}{reference}{rest}", is_prose).has(line)
  }

  // With no direction next to it or its page, it's the cited work's.
  for (lead, rest) in [("Smith", "."), ("As above, Smith", ", as argued above.")] {
    expect warned_lines("{lead}, {page.words}{reference}{rest}", is_prose).is_empty()
  }
}
