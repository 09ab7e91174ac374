// Runs the whole job with --references.
import ./helpers { file_of }
import ./renumber { Outcome, Settings, renumber }

fn repointed(file: Str, per_chapter: Bool = false) -> Outcome {
  renumber(file, Settings { per_chapter, references: true })
}

fn warned(outcome: Outcome) -> List<Text> {
  outcome.notices
    .filter(notice => notice.needs_attention)
    .map(notice => "{notice.line}: {notice.message}")
}

fn expect_notes(old_notes: [Text], markers: [Int], new_notes: [Text], warnings: [Text] = []) {
  outcome = repointed(file_of(old_notes, markers))
  expect outcome.text.lines()[1..] == file_of(new_notes, []).lines()[1..]
  expect warned(outcome) == warnings
}

test "references are renumbered in notes and in prose" {
  outcome = repointed("""
    Courts defer.[^4a] The classic account[^1] was doubted,[^2] and then restated.[^3]
    As note 2 above shows,[^5] it is unsettled (see note 1).[^6]

    [^1]: Endicott, *Administrative Law* (OUP 2009) 45.
    [^2]: Craig, *EU Law*, 9 n. 1.
    [^3]: Endicott (n 1) 52.
    [^4a]: Kavanagh, *Review* (CUP 2009) 167.
    [^5]: Craig, *supra* note 2, at 11.
    [^6]: Kavanagh (n 4a) 170.
    """)
  expect outcome.notices == []
  expect outcome.text == """
    Courts defer.[^1] The classic account[^2] was doubted,[^3] and then restated.[^4]
    As note 3 above shows,[^5] it is unsettled (see note 2).[^6]

    [^1]: Kavanagh, *Review* (CUP 2009) 167.
    [^2]: Endicott, *Administrative Law* (OUP 2009) 45.
    [^3]: Craig, *EU Law*, 9 n. 1.
    [^4]: Endicott (n 2) 52.
    [^5]: Craig, *supra* note 3, at 11.
    [^6]: Kavanagh (n 1) 170.
    """
}

test "without the option, they stay" {
  expect renumber("[^2][^1] (see note 1)\n\n[^1]: a\n[^2]: A (n 1) 5.\n").text
    == "[^1][^2] (see note 1)\n\n[^1]: A (n 1) 5.\n[^2]: a\n"
}

test "a reference isn't an appearance, and doesn't make a note used" {
  outcome = repointed("See\r\nnote\r\n3 (n 2).[^1][^2]\r\n\r\n[^3]: c\r\n[^2]: a\r\n[^1]: a\r\n")
  expect outcome.text == "See\r\nnote\r\n2 (n 1).[^1][^1]\r\n\r\n[^1]: a\r\n[^2]: c\r\n"
  expect warned(outcome) == ["5: note [^3] is unused, and is kept as [^2]"]
}

test "a reference with no note doesn't gain one, and is listed on every run" {
  outcome = repointed("[^2] (n 1)\n\n[^2]: A\n  (n 3a) 2.\n")
  expect outcome.text == "[^1] (n missing-1)\n\n[^1]: A\n  (n 3a) 2.\n"
  expect warned(outcome) == [
    "1: the reference to note 1 has no note, and is now to missing-1",
    "4: the reference to note 3a has no note",
  ]
  expect repointed(outcome.text).text == outcome.text
  expect warned(repointed(outcome.text))[0] == "1: the reference to note missing-1 has no note"
}

test "a note may have both a marker and a reference, and only the marker is an appearance" {
  (jones, lee) = ("Jones, *Owners*, 9.", "Lee, *Looms*, 2.")
  outcome = repointed(
    "A.[^7] B.[^2] C.[^3a]\n\n"
      + "[^1]: {jones}\n[^3a]: {lee}\n[^7]: The figure is disputed:[^1] cf. note 3a.\n"
  )
  expect outcome.text
    == "A.[^1] B.[^missing-2] C.[^2]\n\n"
      + "[^1]: The figure is disputed:[^3] cf. note 2.\n[^2]: {lee}\n[^3]: {jones}\n"
  expect warned(outcome) == ["1: marker [^2] has no note, and is now [^missing-2]"]
}

test "one that has to stay is listed at its line" {
  prose = " (see note 1 to the accounts).\nHe wrote “see note 1”. Type `(n 1)`.\n\n"
  outcome = repointed("[^2][^1]{prose}[^1]: a\n[^2]: b\n")
  expect outcome.text == "[^1][^2]{prose}[^1]: b\n[^2]: a\n"
  expect warned(outcome) == [
    "1: the reference \"note 1\" is followed by \"of\", \"to\" or \"in\", and is left as it is",
    "2: the reference \"note 1\" is inside quotation marks, and is left as it is",
  ]
}

test "its note is found as a marker's would be, if labels start again" {
  outcome = repointed("# A\n[^1] (n 2)\n\n[^1]: a\n# B\n[^1] (n 1)\n\n[^1]: b\n[^2]: c\n")
  expect outcome.text.starts_with("# A\n[^1] (n 3)\n\n# B\n[^2] (n 2)\n")
  expect warned(outcome)[0]
    .starts_with("2: the reference to note 2 leads to the note on line 9, in another chapter")
}

test "it's refused where a marker would be" {
  file = each("(n 1)\n\n[^1]: a\n[^1]: b\n", "[^2]: (n 1)\n\n[^1]: a\n[^1]: a\n")
  expect repointed(file) fails links.Ambiguous {
    label: "1",
    first_line: 3,
    second_line: 4,
    is_reference: true,
  }

  expect repointed("[^7] (n 7)\n\n[^7]: a\n[^7]: a\n").text == "[^1] (n 1)\n\n[^1]: a\n"
}

test "a note that isn't printed in the reference's chapter is elsewhere" {
  outcome = repointed(
    "# Wages\n[^2][^1]\n\n[^1]: Smith\n[^2]: Jones\n\n"
      + "# Hours\n[^3][^4][^5]\n\n[^3]: Lee\n[^4]: Smith (n 1) 8.\n[^5]: Lee (n 3) 6.\n",
    per_chapter: true,
  )
  expect outcome.text
    == "# Wages\n[^1][^2]\n\n[^1]: Jones\n[^2]: Smith\n\n"
      + "# Hours\n[^1][^2][^3]\n\n[^1]: Lee\n[^2]: Smith (n elsewhere-2) 8.\n[^3]: Lee (n 1) 6.\n"
  expect warned(outcome) == [
    "11: the reference that's now \"n elsewhere-2\" "
      + "leads to a note that's printed in another chapter: Wages",
  ]
}

test "a note that's copied to two chapters has each one's numbers" {
  outcome = repointed("[^1]\n# A\n[^3][^1][^2]\n# B\n[^2]\n\n[^1]: a\n[^2]: (n 1)\n[^3]: c\n", true)
  expect outcome.text.ends_with("[^3]: (n 2)\n# B\n[^1]\n\n[^1]: (n elsewhere-1)\n")
  expect warned(outcome).size == 1 and warned(outcome)[0].ends_with("before the first chapter")
}

test "lists are rewritten where they stand, and a range keeps all of its notes" {
  old_notes: List<Text> = [
    "Smith, *Mills*, 45.",
    "Jones, *Owners*, 9.",
    "Lee, *Looms*, 2.",
    "Smith, *Mills*, 45.",
    "See text to nn 1–3.",
    "See notes 2 and 4 above.",
    "Lee, above n 3, 2.",
    "Green, *Hands*, 7.",
  ]
  expect repointed(file_of(old_notes, [1, 8, 2, 3, 4, 5, 6, 7])).text.lines()[6..] == [
    "[^5]: See text to nn 1, 3–4.",
    "[^6]: See notes 3 and 1 above.",
    "[^7]: Lee, above n 4, 2.",
  ]
}

// The notes 1, 2, 2a, 3, 4 and 6 become 4, 1, 2, 5, 5 and 3.
fn in_prose(words: Str) -> Text {
  notes = "[^1]: a\n[^2]: b\n[^2a]: c\n[^3]: d\n[^4]: d\n[^6]: e\n"
  outcome = repointed("{words}|[^2][^2a][^6][^1][^3][^4]\n\n{notes}")
  outcome.text.cut('|').0 + " (check)".repeat(warned(outcome).size)
}

test in_prose {
  "(nn 1-3)"              => "(nn 1-2, 4-5)"
  "(nn 1 -- 3)"           => "(nn 1 -- 2, 4 -- 5)"
  "(nn 1–6)"              => "(nn 1–5)"
  "(nn 3–4)"              => "(nn 5)"
  "(nn 3, 4, 2–2a and 1)" => "(nn 5, 5, 1–2 and 4)"
  "(nn *1*–*2*)"          => "(nn *1*, *4*)"
  "(*nn 1*–3)"            => "(*nn 1–2, 4*–5)"
  "*supra* notes 3*-4"    => "*supra* notes 5*-5"
  "(nn 3–1)"              => "(nn 5–4) (check)"
  "(nn 1–5)"              => "(nn 4–missing-5) (check) (check)"
  "(n 1–3)"               => "(n 1–3) (check)"
  "(nn 1–\n3)"            => "(nn 1–2, 4–\n5)"
  "> (nn 1–\n> 2)"        => "> (nn 1,\n> 4)"
  "(nn 3–\n4)"            => "(nn 5–\n5)"
}

test "a range with a note that's elsewhere has only its ends renumbered" {
  outcome = repointed("# A\n[^2]\n# B\n[^3][^1] (nn 1–3)\n\n[^1]: a\n[^2]: b\n[^3]: c\n", true)
  expect outcome.text.contains("[^1][^2] (nn 2–1)")
  expect warned(outcome).size == 1
  expect warned(outcome)[0].starts_with("4: the reference that's now \"nn 2–1\" has a range")
}

test "a direction word is swapped where the new numbers make it untrue" {
  expect repointed(
    file_of(
      [
        "Smith, *Mills*, 45.",
        "Smith, *supra* note 1, at 50.",
        "On wages, see note 4 below.",
        "Jones, *Owners*, 9.",
      ],
      [2, 4, 1, 3],
    )
  ).text
    == file_of(
      [
        "Smith, *infra* note 3, at 50.",
        "Jones, *Owners*, 9.",
        "Smith, *Mills*, 45.",
        "On wages, see note 2 above.",
      ],
      [1, 2, 3, 4],
    )
}

// The words are note 3, and the order of the five notes is reversed.
fn in_note(words: Str) -> Text {
  outcome = repointed(file_of(["a", "b", words, "d", "e"], [5, 4, 3, 2, 1]))
  warnings = warned(outcome).filter(warning => warning.starts_with("5: the reference"))
  outcome.text.lines()[4].trim_prefix("[^3]: ") + " (check)".repeat(warnings.size)
}

test in_note {
  "Above, n 1; <i>SUPRA</i> note 2" => "Below, n 5; <i>INFRA</i> note 4"
  "*See infra* notes 4–5"           => "*See supra* notes 1–2"
  "supra note 1 above"              => "infra note 5 below"
  "n 1 below; n 3 above; n 3 below" => "n 5 below; n 3 above; n 3 below"
  "nn 1 and 5 above"                => "nn 5 and 1 above (check)"
  "nn 2–4 above"                    => "nn 2–4 above (check)"
  "nn 1 and 9 above"                => "nn 5 and missing-9 below (check)"
  "n 9 above"                       => "n missing-9 above (check)"
  "note 1 above, note 5 below"      => "note 5 below, note 1 above"
  "supra note 1, infra note 5"      => "infra note 5, supra note 1"
  "note 1 above, note 5"            => "note 5 below, note 1"
  "see note 1, below n 5"           => "see note 5, above n 1"
  "As argued above, note 1 above"   => "As argued above, note 5 below"
  "A (n 1) 5"                       => "A (n 5) 5 (check)"
  "A (n 5) 5 (see note 1)"          => "A (n 1) 5 (see note 5)"
}

expect in_prose("see note 1 above, and note 2 below") == "see note 4 above, and note 1 below"

test "a plain reference is listed only if it used to point back" {
  outcome = repointed(
    "(see note 3) " + file_of(
      [
        "Smith, *Mills*, 45 (contrast Lee (n 4)).",
        "Smith (n 1) 50.",
        "Jones, *Owners*, 9.",
        "Lee (n 9) 2.",
      ],
      [2, 1, 4],
    )
  )
  expect outcome.text
    == "(see note 4) " + file_of(
      [
        "Smith (n 2) 50.",
        "Smith, *Mills*, 45 (contrast Lee (n 3)).",
        "Lee (n missing-9) 2.",
        "Jones, *Owners*, 9.",
      ],
      [1, 2, 3],
    )
  expect warned(outcome).filter(warning => warning.contains("forward")) == [
    "4: the reference that's now \"n 2\" pointed back, and now points forward: "
      + "its full citation comes too late",
  ]
}

test "a direction word stays if a note is elsewhere" {
  outcome = repointed("[^1]\n# A\n[^3][^2]\n\n[^1]: a\n[^2]: b\n[^3]: nn 1, 2 above\n", true)
  expect outcome.text.contains("[^1]: nn elsewhere-1, 2 above")
}

test "a settled reference brings no warning, and its note can be combined" {
  note =
    each("A (n 1) 5.", "A, *supra* note 1.", "See n 1 supra.", "A, p. 45 (n. 2).", "A, 45 n. 2.")
  expect_notes(["a", note, note], [1, 2, 3], ["a", note])
}

test "a note with any other reference is listed, and set aside" {
  note = each(
    "See note 1 of A.",
    "“See note 1.”",
    "A (n 1, 5).",
    "See fn 1.",
    "A (n 1), op. cit.",
    "A, supra.",
    "A, 45 n. 2 above.",
  )
  file = file_of(["a", note, note], [1, 2, 3])
  expect repointed(file).text == file
  expect warned(repointed(file))[0].starts_with("4: ")
}

test "one after a number that may be a page is renumbered, with a warning" {
  warning = "is renumbered, but follows what may be a page: check that it's your own"
  expect_notes(
    ["Protocol 1 (n 2).", "a"],
    [2, 1],
    ["a", "Protocol 1 (n 1)."],
    ["3: the reference \"n 2\" {warning}"],
  )
}

test "notes are compared by the notes that their references led to" {
  file = "# A\n[^1][^2]\n\n[^1]: a\n[^2]: A (n 1)\n# B\n[^1][^2]\n\n[^1]: b\n[^2]: A (n 1)\n"
  expect repointed(file).text.ends_with("[^1]: a\n[^2]: A (n 1)\n[^3]: b\n[^4]: A (n 3)\n")
}

test "a reference is part of its source, and is spelled out with it" {
  endicott = "Endicott, *Administrative Law* (OUP 2009) 45."
  jones = "Jones, *Owners*, 9."
  expect_notes(
    [
      endicott,
      "Endicott (n 1) 52.",
      "ibid 53.",
      "Endicott, *supra* note 1, at 11.",
      "Ibid. at 12.",
      "Endicott (n 1) 52.",
      jones,
    ],
    [7, 1, 2, 4, 3, 6, 5],
    [
      jones,
      endicott,
      "Endicott (n 2) 52.",
      "Endicott, *supra* note 2, at 11.",
      "Endicott (n 2) 53.",
      "Endicott, *supra* note 2, at 12.",
    ],
  )
}

test "ibid. stays after a source whose reference led to the same note, and no other" {
  old_notes: List<Text> = ["a", "b", "A (n 1) 5.", "ibid 6.", "A (n 1) 7.", "A (n 2) 7."]
  expect repointed(file_of(old_notes, [1, 2, 3, 5, 4, 6])).text.contains("[^5]: ibid 6.")
  expect repointed(file_of(old_notes, [1, 2, 3, 6, 4, 5])).text.contains("[^5]: A (n 1) 6.")
}

// Spells out the ibid., once note 1 has become note 2.
fn spelled(note: Str, ibid: Str) -> Text {
  outcome = repointed(file_of(["a", note, ibid, "b"], [4, 1, 3, 2]))
  is_listed = warned(outcome).any(warning => warning.starts_with("{4 + note.lines().size}: "))
  outcome.text.lines()
      .first_where(line => line.starts_with("[^3]"))
      .map(line => line.trim_prefix("[^3]: ") + if is_listed { " (check)" } else { "" })
    else panic("there's a note 3")
}

test "a warning shows the new label, if an ibid.'s words make a range of it" {
  expect warned(repointed(file_of(["A, above n 1.", "Ibid.-4 May 1850."], [2, 1]))).any(warning => {
    warning.starts_with("4: the reference that's now \"n 2-4\" may be misread")
  })
}

test spelled {
  "A (n 1).", "ibid 53."                                 => "A (n 2) 53."
  "A (n 1) 52.", "Ibid."                                 => "A (n 2) 52."
  "A (n 1), 52.", "Ibid., 53."                           => "A (n 2) 53."
  "A (n 1) 1066.", "ibid 1067."                          => "A (n 2) 1067."
  "See A (above\n  n 1) 52–54.", "ibid 55."              => "A (above n 2) 55."
  "A (n 1) vol 2, 52.", "ibid 53."                       => "A (n 2) vol 2, 53."
  "*A v B* (n 1) [45].", "ibid [47]."                    => "*A v B* (n 2) [47]."
  "Act 1998 (n 1) sch 1.", "ibid para 4."                => "Act 1998 (n 2) sch 1, para 4."
  "A (n 1), 4 May 1850, 3.", "Ibid., 4."                 => "A (n 2), 4 May 1850, 4."
  "A, supra note 1.", "Ibid. at 3."                      => "A, supra note 2, at 3."
  "A, above n 2, 5.", "Ibid., 6."                        => "A, below n 4, 6."
  "A (n 9) 2.", "ibid 3."                                => "A (n missing-9) 3."
  "A (n 2) 5.", "ibid 6."                                => "A (n 4) 6. (check)"
  "A, 45. As note 1 above shows, he lied.", "Ibid., 46." => "A, 46."
  "A, 45. B (n 1) differs.", "Ibid., 46."                => "[source unclear: A, 45. B (n 2) differs], 46. (check)"
  "A (n 1) 5; B (n 4) 6.", "ibid."                       => "[source unclear: A (n 2) 5; B (n 1) 6]. (check)"
  "A, 45.", "B, above n 1; but see ibid., 9."            => "B, above n 2; but see ibid., 9. (check)"
  "A, 45.", "Ibid., B's view, above n 1."                => "A, B's view, above n 2. (check)"
  "See note 1.", "Ibid., 5."                             => "note 2, 5. (check)"
  "A, above nn 1 and 4.", "Ibid., 5."                    => "A, above nn 2 and 1, 5. (check)"
  "A, *Mills*.", "Ibid. (n. 1)."                         => "A, *Mills* (n. 1). (check)"
  "A `b\n (n 1) c`, 4.", "Ibid., 5."                     => "A `b (n 2) c`, 5. (check)"
}
