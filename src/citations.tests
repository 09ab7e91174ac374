// Cites page 9 of the note's source.
fn at_page_9(note: Str) -> Text {
  citation = single_source(note) else return "none"
  Citation { ..citation, page: "9" }.text()
}

test at_page_9 {
  " Smith,\n  History, p. 4.\n"                  => "Smith, History, 9"
  "Smith, History. p. 4"                         => "Smith, History, 9"
  "Smith, History, 1990."                        => "Smith, History, 1990, 9"
  "Smith et al."                                 => "Smith et al., 9"
  "Roe, 410 U.S. at 153."                        => "Roe, 410 U.S., 9"
  "Smith, “Title,” 4."                           => "Smith, “Title,” 9"
  "Smith, “Title.”"                              => "Smith, “Title,” 9"
  "Smith, Mind 12 (1990): 4."                    => "Smith, Mind 12 (1990): 9"
  "Smith (1990: 4)"                              => "Smith (1990), 9"
  "Smith (p. 4)"                                 => "Smith, 9"
  "Smith, Works, vol. 2, p. 4."                  => "Smith, Works, vol. 2, 9"
  "Smith, Works, ii.\n  4."                      => "Smith, Works, ii. 9"
  "Smith, Works, ii.4."                          => "Smith, Works, ii.9"
  "Smith, Works, 2:4."                           => "Smith, Works, 2:9"
  "Smith, *War; or, See Here* (1859; 1990), 4."  => "Smith, *War; or, See Here* (1859; 1990), 9"
  "For this view see Smith, 4."                  => "Smith, 9"
  "See also Smith, 4."                           => "Smith, 9"
  "This is disputed; see Smith, 4."              => "Smith, 9"
  "Smith, 4. In 1850, Brown left; nobody cared." => "Smith, 9"
}

test "a note with several sources, or none, has no single source" {
  note = each(
    "Smith, 4; Jones, 7.",
    "Smith, History; van Dijk, 7.",
    "Smith 1990; Jones 1991.",
    "Smith, 4; Jones.",
    "Smith, ii. 4; iii. 7.",
    "Smith, ii, 4, iii, 7.",
    "Smith, ii. 4 and iii. 7.",
    "Smith, 2:4; 3:7.",
    "Smith, 4, and Jones, Essays.",
    "Smith, p. 4. Jones, p. 7.",
    "Smith, p. 4. Jones (1991) disagrees.",
    "Smith, 4. See also Jones.",
    "Smith, History. Cf. Jones, 7.",
    "See Smith, but see Jones, 7.",
    "Smith, 4, quoted in Jones.",
    "What We See Now, 4.",
    "p. 4",
    " ",
  )

  expect single_source(note) is none
}

expect Citation { source: "A", volume: "2:", page: "p. 9" }.text() == "A, vol. 2, p. 9"

expect Citation { source: "A", volume: "ii", page: "p. 9", before_page: "." }.text()
  == "A, ii. p. 9"

test "a citation is written as it was read" {
  note = each("A, p. 4", "A, “B,” 4", "A (1990): 4–5", "A, 2:4", "A, vol. 2", "A, II, 4", "A")
  expect single_source(note)?.text() == note
}
