// Checks that an author's initial before a year isn't taken for the label of a page.
import ./helpers { expect_mended, outcome_with }

test "an initial P. or F. before a year doesn't make two works one" {
  (making, customs) = ("Thompson, E. P. 1963, 45.", "Thompson, E. P. 1991, 7.")
  mills = "Smith, F. 1990. *Mills*. London: Penguin"
  expect_mended(
    [making, "Ibid., 50.", customs, "{mills}.", "Ibid., 12."],
    [1, 4, 3, 2, 5],
    [making, "{mills}.", customs, "Thompson, E. P. 1963, 50.", "{mills}, 12."],
  )
}

// In each of these, the @ is an initial.
const notes_with_initials: List<Text> = [
  "Smith, @. 1963, 45.",
  "Smith, E. @. 1963a: 45.",
  "Smith, @.\u{a0}2001. *Mills*. London: Penguin.",
  "Smith @ 1963, p. 45.",
  "Smith (@. 1963), 45.",
  "Smith, @.1963, 45.",
  "Smith, @. 1963 (n 4) 45.",
  "Smith, @. 1963 (n 4).",
  "Smith, 45, after Lee, @. 1963.",
  "Smith, @. 1963; ibid., 9.",
  "Ibid., @. 1963, 45.",
]

// The new text and the notices, with a J for the initial.
fn with_initial(initial: Char, note: Str, references: Bool) -> List<Text> {
  first = note.replace("@", "{initial}")
  old_notes: List<Text> = ["*A*, 4.", first, "Ibid., 50.", "*B*, 7.", first.replace("63", "91")]
  pairs = [". ", ".\u{a0}", ".", " "].flat_map(gap => {
    ["19", "20"].map(year => ("{initial}{gap}{year}", "J{gap}{year}"))
  })

  outcome_with(pairs, old_notes, [4, 2, 5, 3, 1], references)
}

test "before a year, every initial is treated as J. is" {
  note = each(notes_with_initials)
  references = each(false, true)
  expected = with_initial('J', note, references)
  for initial in "ABCDEFGHIKLMNOPQRSTUVWXYZ".chars {
    if initial == 'N' and note.contains("(@") { continue }  // That's a reference to note 1963.
    expect with_initial(initial, note, references) == expected
  }
}

test "a capital label before any other number, or a small one before a year, is still a page" {
  page = each("P. 45", "F. 45", "P. 2100", "P. 19630", "p. 1963", "f. 1963", "Pp. 1963–64")
  expect_mended(["*A*, {page}.", "Ibid., 50."], [2, 1], ["*A*, 50.", "*A*, {page}."])
}
