import ./helpers { expect_mended, reordered, warnings }

fn renumbered(file: Str) -> Text { renumber(file).text }

fn listed(file: Str) -> List<Text> {
  renumber(file).notices.map(notice => "{notice.line}: {notice.message}")
}

test "markers are numbered by first appearance, and their notes follow" {
  expect renumbered("A[^1] B[^7] C[^3a] D[^7]\n\n[^1]: a\n[^3a]: c\n[^7]: b\n  wrapped\n")
    == "A[^1] B[^2] C[^3] D[^2]\n\n[^1]: a\n[^2]: b\n  wrapped\n[^3]: c\n"
}

test "a file with nothing to mend comes back as it was" {
  file = each("", "\n\n", "No notes", "\u{feff}A[^1][^2]\r\n\r\n[^1]: a\r\n\r\n[^2]: b\r\n\r\nEnd")
  expect renumber(file) == Outcome { text: file, notices: [] }
}

test "unused notes are kept after the others, and listed" {
  file = "A[^2]\n\n[^1]: a\n[^2]: b\n[^x]: c\n"
  expect renumbered(file) == "A[^1]\n\n[^1]: b\n[^2]: a\n[^3]: c\n"
  expect listed(file) == [
    "3: note [^1] is unused, and is kept as [^2]",
    "5: note [^x] is unused, and is kept as [^3]",
  ]
}

test "a marker without a note is listed, and doesn't gain one" {
  file = "A[^1] B[^2]\nC[^3a]\n\n[^2]: b\n"
  expect renumbered(file) == "A[^missing-1] B[^1]\nC[^3a]\n\n[^1]: b\n"
  expect listed(file)
    == ["1: marker [^1] has no note, and is now [^missing-1]", "2: marker [^3a] has no note"]
}

test "a marker that could lead to two notes is refused" {
  expect renumber("A[^1]\n\n[^1]: a\n[^1]: b\n") fails links.Ambiguous {
    label: "1",
    first_line: 3,
    second_line: 4,
    is_reference: false,
  }

  expect renumbered("[^1]: a\n[^1]: b\n") == "[^1]: a\n[^2]: b\n"
}

test "identical notes are combined, however they're wrapped" {
  file = "A[^3] B[^2] C[^1]\n\n[^1]: Smith, p. 4.\n[^2]: Smith, p. 5.\n[^3]: Smith,\n  p. 4.\n"
  expect renumbered(file) == "A[^1] B[^2] C[^1]\n\n[^1]: Smith,\n  p. 4.\n[^2]: Smith, p. 5.\n"
  expect listed(file) == ["3: combined [^1] with [^3], now [^1]"]
}

test "unused notes and empty notes are never combined" {
  file = each("A[^1]\n\n[^1]: a\n[^2]: a\n[^3]: a\n", "A[^1][^2]\n\n[^1]:\n[^2]:\n")
  expect renumbered(file) == file
}

test "markers in notes are renumbered, and count after those in the prose" {
  file = "A[^3] B[^1]\n\n[^1]: b\n[^2]: c, and [^3]\n[^3]: a, and [^2][^1]\n  [^9] `[^1]`\n"
  expect renumbered(file)
    == "A[^1] B[^2]\n\n[^1]: a, and [^3][^2]\n  [^missing-9] `[^1]`\n[^2]: b\n[^3]: c, and [^1]\n"
  expect listed(file) == ["6: marker [^9] has no note, and is now [^missing-9]"]
}

test "a note that only an unused note leads to is unused too" {
  file = "[^a]: [^b]\n[^b]: b\n"
  expect renumbered(file) == "[^1]: [^2]\n[^2]: b\n"
  expect listed(file).size == 2
}

test "ibid. stays while the note before it cites the same source" {
  old_notes: List<Text> = ["Smith, 4.", "Ibid.", "Ibid., 5.", "Jones, 7.", "Smith, 9."]
  expect reordered(old_notes, [1, 2, 3, 4, 5]) == old_notes
  expect reordered(old_notes, [1, 2, 4, 5, 3])
    == ["Smith, 4.", "Ibid.", "Jones, 7.", "Smith, 9.", "Ibid., 5."]
}

test "ibid. is spelled out from the old order, through a chain" {
  old_notes: List<Text> = ["Smith, 4.", "Ibid., 5.", "Ibid. He lied.", "Jones, 7."]
  expect reordered(old_notes, [3, 4, 2, 1])
    == ["Smith, 5. He lied.", "Jones, 7.", "Smith, 5.", "Smith, 4."]
  expect listed("[^2]\n\n[^1]: Smith, 4.\n[^2]: Ibid., 5.\n").last()
    == "4: note [^2], now [^1], is spelled out: Smith, 5."
}

test "ibid. is spelled out if it would pick up another page or volume" {
  expect reordered(["A, 4.", "Ibid., 5.", "Ibid.", "A, 9."], [1, 4, 3, 2])
    == ["A, 4.", "A, 9.", "A, 5.", "Ibid., 5."]
  expect reordered(["A, 1:4.", "Ibid., 5.", "A, 2:9."], [1, 3, 2])
    == ["A, 1:4.", "A, 2:9.", "A, 1:5."]
}

test "ibid. is spelled out after a note that cites its source among others" {
  expect reordered(["A, 4.", "Ibid., 5.", "B, 1; A, 4."], [1, 3, 2])
    == ["A, 4.", "B, 1; A, 4.", "A, 5."]
}

test "ibid. is spelled out when the note before it is combined away" {
  expect reordered(["A, 4.", "B, 7.", "A, 4.", "Ibid., 5."], [1, 2, 3, 4])
    == ["A, 4.", "B, 7.", "A, 5."]
}

test "two ibids are combined only if they mean the same" {
  expect reordered(["A, 4.", "Ibid.", "Ibid.", "B, 7.", "Ibid."], [1, 2, 3, 4, 5])
    == ["A, 4.", "Ibid.", "B, 7.", "Ibid."]
}

test "every ibid. that leans on the note before is spelled out" {
  expect reordered(
    ["A, 4.", "Ibid., 5; B, 7.", "C, 1.", "Ibid., 2; see also ibid., 3."],
    [4, 2, 1, 3],
  ) == ["C, 2; see also C, 3.", "A, 5; B, 7.", "A, 4.", "C, 1."]
}

test "an ibid. with no single source before it is flagged, and not guessed" {
  expect reordered(["Ibid., 2.", "A, 4; B, 7.", "Ibid., 9.", "Ibid."], [2, 3, 4, 1]) == [
    "A, 4; B, 7.",
    "[source unclear: A, 4; B, 7], 9.",
    "[source unclear: A, 4; B, 7], 9.",
    "[source unclear: no note before], 2.",
  ]

  first = renumber("[^1]\n\n[^1]: Ibid.\n")
  expect first.notices.any(notice => notice.needs_attention)
  expect listed(first.text) == ["3: note [^1], now [^1], {notes.Doubt.unclear_source.message}"]
}

test "an ibid. isn't guessed after a note that has a source and a placeholder too" {
  old_notes: List<Text> = ["A, 4. But [source unclear: no note before].", "Ibid., 5."]
  expect reordered(old_notes, [2, 1])[0]
    == "[source unclear: A, 4. But [source unclear: no note before]], 5."
  expect warnings(old_notes, [2, 1])
    .has("note [^2], now [^1], {notes.Doubt.unclear_source.message}")
}

test "an ibid. after a placeholder from an earlier run takes it as its source" {
  expect reordered(["[source unclear: no note before], 4.", "Ibid., 5."], [1, 2])[1]
    == "[source unclear: no note before], 5."
}

test "an ibid. after a citation in its own note is left, and listed" {
  file = "[^1][^2]\n\n[^1]: A, 4.\n[^2]: B, 7; but see ibid., 9.\n"
  expect renumbered(file) == file
  expect listed(file) == ["4: note [^2], now [^2], {notes.Doubt.inner_ibid.message}"]
}

test "other references to notes are listed, and never combined" {
  note = each(
    "*Id.* at 5.",
    "Smith, op. cit., 5.",
    "Smith, _supra_ note 3.",
    "See note 3.",
    "A (n 3) 5.",
  )
  file = "[^1][^2]\n\n[^1]: {note}\n[^2]: {note}\n"
  expect renumbered(file) == file
  expect listed(file).first() == "3: note [^1], now [^1], {notes.Doubt.cross_reference.message}"
  expect listed("[^1]\n\n[^1]: Madrid. Infrared, p. 4 n. 3.\n").is_empty()
}

test "labels may start again in each chapter" {
  expect renumbered("# A\n[^1]\n\n[^1]: a\n\n# B\n[^1][^x]\n\n[^1]: b\n\n# Notes\n[^x]: x\n")
    == "# A\n[^1]\n\n# B\n[^2][^3]\n\n# Notes\n[^1]: a\n[^2]: b\n[^3]: x\n"
}

test "a chapter that has lost a note doesn't borrow another chapter's" {
  expect listed("# A\n[^1][^2]\n\n[^1]: a\n[^2]: b\n# B\n[^1][^2]\n\n[^1]: c\n")
    == ["7: marker [^2] has no note, and is now [^missing-2]"]
  expect renumber("# A\n[^1]\n# B\n[^1]: a\n# C\n[^1]: b\n") fails links.Ambiguous { .. }
}

test "a marker that takes another chapter's unused note keeps it, with a warning" {
  one = "# One\n\nA.[^1] B.[^2]\n\n[^1]: Smith, *Mills*, 4.\n"
  two = "\n# Two\n\nC.[^1]\n\n[^1]: Jones, *Owners*, 9.\n"
  moved = "[^2]: Lee, *Looms*, 2.\n"
  message = "marker [^2] leads to the note on line 12, in another chapter: check that it's its own"
  expect renumber("{one}{two}{moved}", Settings { per_chapter: true })
    == Outcome { text: "{one}{moved}{two}", notices: [Notice { line: 3, message }] }
}

test "notes with the same words aren't combined if their markers lead to different notes" {
  file = "# A\n[^1]\n\n[^1]: [^2]\n[^2]: a\n# B\n[^1]\n\n[^1]: [^2]\n[^2]: b\n"
  expect renumbered(file).ends_with("[^1]: [^3]\n[^2]: [^4]\n[^3]: a\n[^4]: b\n")
}

fn by_chapter(file: Str) -> Text { renumber(file, Settings { per_chapter: true }).text }

test "each chapter starts from 1, and is followed by its notes" {
  expect by_chapter(
    "Intro[^c]\n\nChapter 1\nA[^b][^a]\n\n# Notes\n\n[^a]: a\n[^b]: b\n[^c]: c\n[^d]: d\n"
  ) == "Intro[^1]\n\n[^1]: c\n\nChapter 1\nA[^1][^2]\n\n[^1]: b\n[^2]: a\n\n# Notes\n\n[^1]: d\n"
}

test "a note that two chapters use is given to each" {
  expect by_chapter("# A\n[^1]\n\n[^1]: a\n\n# B\n[^1]")
    == "# A\n[^1]\n\n[^1]: a\n\n# B\n[^1]\n\n[^1]: a"
}

test "ibid. is spelled out at the start of a chapter" {
  expect by_chapter("# A\n[^1]\n# B\n[^2][^3]\n\n[^1]: A, 4.\n[^2]: Ibid., 5.\n[^3]: Ibid., 6.\n")
    == "# A\n[^1]\n\n[^1]: A, 4.\n# B\n[^1][^2]\n\n[^1]: A, 5.\n[^2]: Ibid., 6.\n"
}

test "a note that was pasted twice, label and all, is combined" {
  expect renumbered("[^7]\n\n[^7]: A, 4.\n[^7]: A, 4.\n") == "[^1]\n\n[^1]: A, 4.\n"
  expect renumber("[^7]\n\n[^1]: A.\n[^7]: Ibid.\n[^2]: B.\n[^7]: Ibid.\n") fails links.Ambiguous {
    ..,
  }
}

test "placeholders don't grow along a chain of unclear notes" {
  new_notes = reordered(List<Text>.filled(60, "Ibid., 1; ibid., 2."), [60])
  expect new_notes[0] == "[source unclear: …, 1; …, 2], 1; [source unclear: …, 1; …, 2], 2."
}

test "an ibid. that quotes hide is listed" {
  expect listed("[^1]\n\n[^1]: In the '90s (ibid.) the workers' pay fell.\n")
    == ["3: note [^1], now [^1], {notes.Doubt.quoted_ibid.message}"]
}

test "a source that may end in a page is listed when another page is added to it" {
  file =
    "[^2][^1][^4][^3]\n\n[^1]: Smith 45.\n[^2]: Ibid., 46.\n[^3]: Jones 1990.\n[^4]: Ibid., 7.\n"
  expect listed(file) == [
    "4: note [^2], now [^1], is spelled out, but check its page: Smith 45, 46.",
    "6: note [^4], now [^3], is spelled out: Jones 1990, 7.",
  ]
}

test "a marker in a source is copied with it, and keeps its note" {
  expect_mended(
    ["Smith[^3], p. 4.", "Ibid., p. 5.", "A remark."],
    [2, 1],
    ["Smith[^3], p. 5.", "Smith[^3], p. 4.", "A remark."],
  )
}

test "an unused note's marker leads to a copy of another chapter's note" {
  expect by_chapter("# A\n[^1]\n\n[^1]: a\n# B\n\n[^2]: b[^1]\n")
    == "# A\n[^1]\n\n[^1]: a\n# B\n\n[^1]: b[^2]\n[^2]: a\n"
}

test "a marker inside a note is refused if its note was pasted twice" {
  expect renumber("[^1]\n\n[^1]: a[^2]\n[^2]: b\n[^2]: b\n") fails links.Ambiguous { .. }
}

test "notes whose markers lead to twins are combined by the next run" {
  once = renumbered("[^1][^2]\n\n[^1]: a[^3]\n[^2]: a[^4]\n[^3]: b\n[^4]: b\n")
  expect once == "[^1][^2]\n\n[^1]: a[^3]\n[^2]: a[^3]\n[^3]: b\n"
  expect renumbered(once) == "[^1][^1]\n\n[^1]: a[^2]\n[^2]: b\n"
}
