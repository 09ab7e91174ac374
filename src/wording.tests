// Checks that shorthand is found wherever it is, and that words which only look like it are kept.
import ./helpers { expect_mended }
import ./renumber

test "a name or a web address isn't taken for ibid." {
  note = each("Letter to al-Khaṭib.", "See www.ibid.com.", "<https://a.example/x-ibid.html>")
  expect_mended(["A, 4.", note], [2, 1], [note, "A, 4."])
}

test "an ibid. doesn't take its page from the next paragraph" {
  file = "[^2][^1]\n\n[^1]: A, 4.\n[^2]: Ibid.\n\n    1. A point.\n"
  expect renumber.renumber(file).text == "[^1][^2]\n\n[^1]: A, 4.\n\n    1. A point.\n[^2]: A, 4.\n"
}
