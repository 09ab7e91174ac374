// Checks that shorthand is found wherever it is, and that words which only look like it are kept.
import ./helpers { expect_mended, file_of, reordered, warnings }
import ./renumber

test "a name or a web address isn't taken for ibid." {
  note = each("Letter to al-Khaṭib.", "See www.ibid.com.", "<https://a.example/x-ibid.html>")
  expect_mended(["A, 4.", note], [2, 1], [note, "A, 4."])
}

test "an ibid. doesn't take its page from the next paragraph" {
  file = "[^2][^1]\n\n[^1]: A, 4.\n[^2]: Ibid.\n\n    1. A point.\n"
  expect renumber.renumber(file).text == "[^1][^2]\n\n[^1]: A, 4.\n\n    1. A point.\n[^2]: A, 4.\n"
}

test "only an ibid. that's a word of its own is replaced" {
  word = each("ib.", "ibid.", "ibidem")
  (before, after) = each(
    ("Khaṭ", ""),
    ("Mu\u{2bf}", ""),
    ("Khat\u{323}", ""),
    ("x-", ""),
    ("a.example/", ""),
    ("a.example#", ""),
    ("[@", "]"),
    ("www.", ""),
  )

  note = "See {before}{word}{after}"
  expect_mended(["A, 4.", note], [2, 1], [note, "A, 4."])
}

test "only the start of a longer word isn't replaced, and ibid. beside punctuation is" {
  note = each("Ibidá, 4.", "Call ib.connect now.", "At ibid.com today.")
  expect_mended(["A, 4.", note], [2, 1], [note, "A, 4."])
  lead = each("So—", "So (", "¡", "So\u{a0}")
  expect_mended(["A, 4.", "{lead}ibid.vol. 2, 5"], [2, 1], ["{lead}A, vol. 2, 5", "A, 4."])
}

test "only an ibid.'s own paragraph is changed when it's spelled out" {
  first = each("Ibid.", "Ibid", "Ibid., 5", "Ibid., 5,", "Ibid., Preface", "Ibid., vol. 2.")
  gap = each("\n\n", "\r\n\r\n", "\n  \n")
  rest = "{gap}    {each("1. A point.", "p. 7 has more.", "More words.", "4 May 1850.")}\n"
  expect renumber.renumber("[^2][^1]\n\n[^1]: A, 4.\n[^2]: {first}{rest}").text.contains(rest)
}

test "shorthand that has moved isn't passed over in silence" {
  note =
    each("*Ib., 5.*", "Smith, op cit, 5.", "See above, note 1.", "'Tis in ibid, the workers' say.")
  expect warnings(["A, 4.", note], [2, 1]).size == 1
    or reordered(["A, 4.", note], [2, 1])[0] == "A, 5."
}

test "in any spelling, a reference to another note is warned of" {
  words = each("op. cit.", "op cit", "Op.cit.", "loc cit", "Id.", "Id at 4", "idem", "supra")
  number = each(
    "see note 1",
    "see notes 1 and 2",
    "above, n. 1",
    "above n 1",
    "note 1 above",
    "cf. fn. 1",
    "(n 1)",
  )
  space = each(" ", "\u{a0}", "\n  ")
  for note in ["{words}, 5", "*{words}*, 5", "*{words}, 5*", "Smith, {number}"] {
    expect warnings(["A, 4.", note.replace(" ", space)], [2, 1]).size == 1
  }
}

test "in any spelling and any italics, an ibid. is spelled out" {
  word = each("Ibid.", "ibid", "Ib.", "Ibidem")
  mark = each("*", "_", "**", "__", "***")
  for note in ["{mark}{word}{mark}, 5.", "{mark}{word}, 5{mark}."] {
    expect_mended(["A, 4.", note], [2, 1], ["A, 5.", "A, 4."])
  }
}

test "a note in a book, or a title, isn't a reference to another note" {
  note = each("A, 45 n. 3.", "A, p. 45, note 3.", "A, *Id and Ego*, 4.", "The id is a myth.")
  expect_mended([note], [1], [note])
}

// The note is left as it is, with one warning, and isn't combined with its copy.
fn expect_left_alone(note: Str) {
  expect renumber.renumber(file_of(["*A*, 4.", note, note], [2, 3, 1])).text
    == file_of([note, note, "*A*, 4."], [1, 2, 3])
  expect warnings(["*A*, 4.", note], [2, 1]).size == 1
}

test "the Ib. of a name isn't overwritten" { expect_left_alone("The pottery is Late Minoan Ib.") }

test "after any word of its own sentence, an Ib. with no page is left alone" {
  word = each("Stage", "in Tennessee", "phase 2", "Café", "*Minoan*", "see type")
  space = each(" ", "\u{a0}", "\n  ")
  name = each("Ib.", "IB.", "*Ib.*")
  rest = each("", " 40 pots remain.", ", Evans says.", ", about 1450 BC.")
  expect_left_alone("It is {word}{space}{name}{rest}")
}

test "an Ib. that begins a sentence, or follows a signal, is still spelled out" {
  lead = each(
    "",
    "It fell. ",
    "“Did it?” ",
    "So (",
    "See ",
    "But see\u{a0}also ",
    "*See* ",
    "Cf ",
    "As quoted in ",
  )
  name = each("Ib.", "*Ib.*")
  expect_mended(["*A*, 4.", "{lead}{name} He lied."], [2, 1], ["{lead}*A*, 4. He lied.", "*A*, 4."])
  expect renumber.renumber(file_of(["*A*, 4.", "A remark\n\n    {name}"], [2, 1])).text
    .contains("A remark\n\n    *A*, 4.")
}

test "an Ib. with a page, or any other spelling, is still spelled out after a word" {
  (short, full) = each(("Ib., 5", "5"), ("Ib. p. 5", "p. 5"), ("ib", "4"), ("Ibid", "4"))
  expect_mended(["*A*, 4.", "So says {short}."], [2, 1], ["So says *A*, {full}.", "*A*, 4."])
}

test "an ibid. in the same note as an Ib. that's left alone is still spelled out" {
  expect reordered(["*A*, 4.", "It is Stage Ib. See ibid., 5."], [2, 1])[0]
    == "It is Stage Ib. See *A*, 5."
}
