fn renumbered(file: Str) -> Text { renumber(file).text }

fn listed(file: Str) -> List<Text> {
  renumber(file).remarks.map(remark => "{remark.line}: {remark.message}")
}

test "markers are numbered by first appearance, and their notes follow" {
  expect renumbered("A[^1] B[^7] C[^3a] D[^7]\n\n[^1]: a\n[^3a]: c\n[^7]: b\n  wrapped\n")
    == "A[^1] B[^2] C[^3] D[^2]\n\n[^1]: a\n[^2]: b\n  wrapped\n[^3]: c\n"
}

test "a file with nothing to mend comes back as it was" {
  file = each("", "\n\n", "No notes", "\u{feff}A[^1][^2]\r\n\r\n[^1]: a\r\n\r\n[^2]: b\r\n\r\nEnd")
  expect renumber(file) == Outcome { text: file, remarks: [] }
}

test "unused notes are kept after the others, and listed" {
  file = "A[^2]\n\n[^1]: a\n[^2]: b\n[^x]: c\n"
  expect renumbered(file) == "A[^1]\n\n[^1]: b\n[^2]: a\n[^3]: c\n"
  expect listed(file) == [
    "3: note [^1] is unused, and is kept as [^2]",
    "5: note [^x] is unused, and is kept as [^3]",
  ]
}

test "a marker without a note is listed, and doesn't gain one" {
  file = "A[^1] B[^2]\nC[^3a]\n\n[^2]: b\n"
  expect renumbered(file) == "A[^missing-1] B[^1]\nC[^3a]\n\n[^1]: b\n"
  expect listed(file)
    == ["1: marker [^1] has no note, and is now [^missing-1]", "2: marker [^3a] has no note"]
}

test "a marker that could lead to two notes is refused" {
  expect renumber("A[^1]\n\n[^1]: a\n[^1]: b\n") fails links.Ambiguous {
    label: "1",
    first_line: 3,
    second_line: 4,
  }

  expect renumbered("[^1]: a\n[^1]: b\n") == "[^1]: a\n[^2]: b\n"
}

test "identical notes are combined, however they're wrapped" {
  file = "A[^3] B[^2] C[^1]\n\n[^1]: Smith, p. 4.\n[^2]: Smith, p. 5.\n[^3]: Smith,\n  p. 4.\n"
  expect renumbered(file) == "A[^1] B[^2] C[^1]\n\n[^1]: Smith,\n  p. 4.\n[^2]: Smith, p. 5.\n"
  expect listed(file) == ["3: combined [^1] with [^3], now [^1]"]
}

test "unused notes and empty notes are never combined" {
  file = each("A[^1]\n\n[^1]: a\n[^2]: a\n[^3]: a\n", "A[^1][^2]\n\n[^1]:\n[^2]:\n")
  expect renumbered(file) == file
}

test "markers in notes are renumbered, and count after those in the prose" {
  file = "A[^3] B[^1]\n\n[^1]: b\n[^2]: c, and [^3]\n[^3]: a, and [^2][^1]\n  [^9] `[^1]`\n"
  expect renumbered(file)
    == "A[^1] B[^2]\n\n[^1]: a, and [^3][^2]\n  [^missing-9] `[^1]`\n[^2]: b\n[^3]: c, and [^1]\n"
  expect listed(file) == ["6: marker [^9] has no note, and is now [^missing-9]"]
}

test "a note that only an unused note leads to is unused too" {
  file = "[^a]: [^b]\n[^b]: b\n"
  expect renumbered(file) == "[^1]: [^2]\n[^2]: b\n"
  expect listed(file).size == 2
}
