import ./full_notes { single_source }

expect Citation { source: "A", volume: "2:", page: units.split("p. 9") }.text() == "A, vol. 2, p. 9"

expect Citation { source: "A", volume: "ii", page: units.split("p. 9"), before_page: "." }.text()
  == "A, ii. p. 9"

test "a citation is written as it was read" {
  note = each("A, p. 4", "A, “B,” 4", "A (1990): 4–5", "A, 2:4", "A, vol. 2", "A, II, 4", "A")
  expect single_source(note)?.text() == note
}

test "a date is written as it was read" {
  note =
    each("A, 4 May 1850", "A of 4 May 1850, 3", "A, “B,” May 4, 1850: 3", "A. 4 May 1850, p. 3")
  expect single_source(note)?.text() == note
}
