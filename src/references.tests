// Shows the labels of each reference that's plainly the writer's own, and the standing of any
// other.
fn found(text: Str) -> Text {
  find_all(text)
    .map(reference => {
      labels = reference.labels().map(label => text[label.start..label.end])
      if reference.standing == :own { labels.join("+") } else { "{reference.standing.name}" }
    })
    .join(" ")
}

test found {
  "A (n 1) (N. 2a) (n.3) ( *note* 4 ) (Footnote\u{a0}5)"           => "1 2a 3 4 5"
  "See n 1; see also n 2; Cf. n 3; text to n 4; *cf*. n 5"         => "1 2 3 4 5"
  "above n 1; below, n 2; *See supra* note 3; <i>infra</i> n 4"    => "1 2 3 4"
  "n 1 above; n 2, below; note 3 _supra_; Note 4 Infra"            => "1 2 3 4"
  "see\r\n  note\n3, and\n> note 4\n> above"                       => "3 4"
  "see\n\nnote 3\n\nabove. Note 4; also n 5; to n 6; (n 7, 8)"     => "bare bare bare bare bare"
  "oversee note 1; note 2 above-average; note 3 infrared"          => "bare bare bare"
  "see note 3rd; see note 3.2; see note 3A; see fn 3; see note. 3" => ""
  "in 3 above; keynote 3 above; León 3 above; (2n 3)"              => ""
  "`(n 1)` [^(n.2)]\n```\n(n 3)\n```\n(n 4)"                       => "4"
  "see nn 1, 2–4, and 7a; (nn. 1-2); footnotes 1 and 2--3 below"   => "1+2+4+7a 1+2 1+2+3"
  "above n 3, 2; see note 1 and 2 others; see notes 1, 2, at 11"   => "3 1 1+2"
  "see note 3—40 died; see note 4\n- 5 died"                       => "3 4"
  "“see note 1” \"A (n 2)\" “note 3” (n 4)"                        => "quoted quoted bare 4"
  "see note 1 of A; see nn 1 to 3; see n 2 *in* B"                 => "other_work other_work other_work"
  "see note 1, in which; note 2 above in A; see note 3 infra"      => "1 2 3"
  "above 45 n. 1; below ch. 2, n. 2; above (p. 45, n. 3)"          => "own_page own_page own_page"
  "above, A 45 n. 1; above. P. 45 n. 2; p. 45 n. 3. Above"         => "cited_work cited_work cited_work"
  "(n 1–3); note 1-3 above; (n3)"                                  => "singular_range singular_range run_together"
}

test "a note straight after a page or an ibid. is the cited work's, unless it has a direction" {
  lead = each(
    "A, 45",
    "A, p. 45",
    "A, pp. 45–46",
    "A, 45ff.",
    "A, xii",
    "A (1990) 45",
    "A, s 3(1)",
    "A v B [47]",
    "He says so on page 45",
    "A at 45",
    "Ibid.",
    "*ibid*",
    "Ibid., 45",
    "ibid 45",
    "A (n 1) 52",
    "A, supra note 1, at 52",
  )
  for note in [" (n. 3).", "\n> (*nn* 3–4)", " n. 3"] {
    expect find_all(lead + note).last()?.standing == :cited_work
  }

  for note in [" n. 3 above", ", note 3 above"] {
    expect find_all(lead + note).last()?.standing == :own_page
  }
}

test "a note after anything else is the writer's own" {
  text = each(
    "Act 1998 (n 3).",
    "Directive 2004/38 (n 3).",
    "Catch-22 (n 3).",
    "*Mills, 45* (n 3).",
    "A, vol. 2 (n 3) 45.",
    "Protocol 1 (n 3) art 2.",
    "A (No 2) (n 3).",
    "A, 45 (see note 3).",
    "A, 45, above n 3.",
    "A, 45. Note 3 above has more.",
    "Ibid. Note 3 above has more.",
    "Ibid.; A (n 3).",
    "Ibid., see note 3.",
    "A, 45\n\n(n 3)",
    "Ibid., Lord Hope quoting A (n 3) 45.",
    "Ibid., 45, citing A (n 3).",
  )
  expect found(text) == "3"
}

expect found("Smith 45 (n. 3). Ibid., Preface (n. 3).") == "after_number after_number"
