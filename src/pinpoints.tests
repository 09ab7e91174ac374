// Checks that an ibid. treats a legal pinpoint as a page.
import ./helpers { expect_mended, reordered }

test "an ibid. that gives a section replaces the old one" {
  expect_mended(
    ["Human Rights Act 1998, s 3(1).", "ibid s 4(2)(a).", "Jones, *Owners*, 9."],
    [1, 3, 2],
    ["Human Rights Act 1998, s 3(1).", "Jones, *Owners*, 9.", "Human Rights Act 1998, s 4(2)(a)."],
  )
}

test "a paragraph in square brackets is a page, and a year isn't" {
  old_notes: List<Text> = [
    "R v Smith [2010] UKSC 1 [45].",
    "ibid [47].",
    "ibid. Lord Hope dissented.",
    "Jones, *Owners*, 9.",
  ]
  expect_mended(
    old_notes,
    [1, 2, 4, 3],
    [
      "R v Smith [2010] UKSC 1 [45].",
      "ibid [47].",
      "Jones, *Owners*, 9.",
      "R v Smith [2010] UKSC 1 [47]. Lord Hope dissented.",
    ],
  )

  expect_mended(
    old_notes[..2],
    [2, 1],
    ["R v Smith [2010] UKSC 1 [47].", "R v Smith [2010] UKSC 1 [45]."],
  )
}

test "a number that ends a legal source isn't taken for a page" {
  expect_mended(
    ["SI 2003/123, reg 4.", "ibid reg 5."],
    [2, 1],
    ["SI 2003/123, reg 5.", "SI 2003/123, reg 4."],
  )
  expect_mended(
    ["A [2010] UKSC 1.", "ibid [4]."],
    [2, 1],
    ["A [2010] UKSC 1 [4].", "A [2010] UKSC 1."],
  )
}

test "an ibid. that gives a paragraph keeps its article, and one that gives an article doesn't" {
  expect_mended(
    ["A, art 5, para 2.", "ibid para 3.", "ibid art 6."],
    [3, 2, 1],
    ["A, art 6.", "A, art 5, para 3.", "A, art 5, para 2."],
  )
}

test "an old section or paragraph isn't doubled" {
  expect reordered(["Act, section 3(1).", "ibid section 4(2)."], [2, 1])[0] == "Act, section 4(2)."
  expect reordered(["Act, sch 1, para 3.", "ibid s 4."], [2, 1])[0] == "Act, s 4."
  expect reordered(["Act, sch 1, para 3.", "ibid para 4."], [2, 1])[0] == "Act, sch 1, para 4."
}
