// Cites page 9 of the note's source.
fn at_page_9(note: Str) -> Text {
  citation = single_source(note) else return "none"
  Citation { ..citation, page: units.split("9") }.text()
}

test at_page_9 {
  " Smith,\n  History, p. 4.\n"                  => "Smith, History, 9"
  "Smith, History. p. 4"                         => "Smith, History, 9"
  "Smith, History, 1990."                        => "Smith, History, 1990, 9"
  "Smith et al."                                 => "Smith et al., 9"
  "Roe, 410 U.S. at 153."                        => "Roe, 410 U.S., 9"
  "Smith, “Title,” 4."                           => "Smith, “Title,” 9"
  "Smith, “Title.”"                              => "Smith, “Title,” 9"
  "Smith, Mind 12 (1990): 4."                    => "Smith, Mind 12 (1990): 9"
  "Smith (1990: 4)"                              => "Smith (1990), 9"
  "Smith (p. 4)"                                 => "Smith, 9"
  "Smith, Works, vol. 2, p. 4."                  => "Smith, Works, vol. 2, 9"
  "Smith, Works, ii.\n  4."                      => "Smith, Works, ii. 9"
  "Smith, Works, ii.4."                          => "Smith, Works, ii.9"
  "Smith, Works, 2:4."                           => "Smith, Works, 2:9"
  "Smith, *War; or, See Here* (1859; 1990), 4."  => "Smith, *War; or, See Here* (1859; 1990), 9"
  "For this view see Smith, 4."                  => "Smith, 9"
  "On s 3, see Smith, 4."                        => "Smith, 9"
  "Smith, 4. He ignores s 3."                    => "Smith, 9"
  "Smith, 4. However, s 3 applies."              => "Smith, 9"
  "Smith, 4. They got 12 s. 6d. a week."         => "Smith, 9"
  "See also Smith, 4."                           => "Smith, 9"
  "This is disputed; see Smith, 4."              => "Smith, 9"
  "Smith, 4. In 1850, Brown left; nobody cared." => "Smith, 9"
}

test "a note with several sources, or none, has no single source" {
  note = each(
    "Smith, 4; Jones, 7.",
    "Smith, History; van Dijk, 7.",
    "Smith 1990; Jones 1991.",
    "Smith, 4; Jones.",
    "Smith, ii. 4; iii. 7.",
    "Smith, ii, 4, iii, 7.",
    "Smith, ii. 4 and iii. 7.",
    "Smith, 2:4; 3:7.",
    "Smith, v. 2, p. 45.",
    "Act 1998, s 3; s 4.",
    "A v B [2010] UKSC 1 [45]. C v D [2011] UKSC 2 [47].",
    "Times, 4 May 1850, p. 3; 5 May 1850.",
    "Times, 4 May 1850. See also Jones.",
    "Smith, 4, and Jones, Essays.",
    "Smith, p. 4. Jones, p. 7.",
    "Smith, p. 4. Jones (1991) disagrees.",
    "Smith, 4. See also Jones.",
    "Smith, History. Cf. Jones, 7.",
    "See Smith, but see Jones, 7.",
    "Smith, 4, quoted in Jones.",
    "What We See Now, 4.",
    "p. 4",
    " ",
  )

  expect single_source(note) is none
}

// Shows the source, the date and the page.
fn dated(note: Str) -> Text {
  citation = single_source(note) else return "none"
  "{citation.source}|{citation.date}|{units.text_of(citation.page)}"
}

test dated {
  "Times, 4 May 1850, p. 3."                  => "Times|4 May 1850|p. 3"
  "Times, May 4,\n  1850: 3."                 => "Times|May 4, 1850|3"
  "Times 4 May 1850 (p. 3)."                  => "Times|4 May 1850|p. 3"
  "See Times, 4 May 1850."                    => "Times|4 May 1850|"
  "Times, 4 May 1850. The editor lied."       => "Times|4 May 1850|"
  "Times, pp. 3, 5, 4 May 1850."              => "Times|4 May 1850|pp. 3, 5"
  "Hansard, cxi, 4 May 1850, col. 3."         => "Hansard|4 May 1850|col. 3"
  "Letter, 1 May 1850, in Times, 4 May 1850." => "Letter, 1 May 1850, in Times|4 May 1850|"
  "Smith, 4. He left on Monday, 6 May 1850."  => "Smith||4"
  "Letter, 4 May 1850. Brown Papers, Leeds."  => "Letter, 4 May 1850. Brown Papers, Leeds||"
  "Times, 4 May 1850, late edition, p. 3."    => "Times, 4 May 1850, late edition||p. 3"
  "Times (London, 4 May 1850) 3."             => "Times (London, 4 May 1850)||3"
  "Times, 4–5 May 1850, p. 3."                => "Times, 4–5 May 1850||p. 3"
  "Times, 4 May and 5 May 1850."              => "Times, 4 May and 5 May 1850||"
  "Times, 4 May 2020. https://a.example"      => "Times, 4 May 2020. https://a.example||"
  "Mind, vol. 12, May 1990, 45."              => "Mind, vol. 12, May 1990||45"
  "4 May 1850, p. 3."                         => "4 May 1850||p. 3"
}

test "a no-break space may follow a signal" { expect at_page_9("See\u{a0}Smith, 4.") == "Smith, 9" }

test "any kind of space, in any place, leaves a note with its single source" {
  note = each(
    "See also Smith, vol. 2, pp. 4 and 7.",
    "Cf. Act, art 5, para 2.",
    "For more see Smith, at 4.",
    "Compare Times, 4 May 1850, p. 3.",
  )
  space = each("\u{a0}", "\u{2009}", "\u{202f}", "&nbsp;")
  for at, byte in note.bytes {
    if byte != ' ' { continue }
    expect single_source("{note[..at]}{space}{note[at + 1..]}") is not none
  }
}
