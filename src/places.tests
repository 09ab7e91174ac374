import ./units
import ./masks

// Shows the volume and the page, with a bar between them.
fn place_in(note: Str) -> Text {
  span = find(masks.mask_of(note), 0, note.size) else return "none"
  "{note[span.start..span.volume_end]}|{note[span.page_start..span.page_end]}"
}

test place_in {
  "Smith, History, p. 4."                          => "|p. 4"
  "Smith 1990 pp. 4–5, 7, 9 and 12 for more"       => "|pp. 4–5, 7, 9 and 12"
  "Smith, *History* (London, 1990), 45."           => "|45"
  "Smith, “Apollo, 13,” xii-xiv"                   => "|xii-xiv"
  "Smith, ch. IV, p. 45 n. 2. He was wrong."       => "|ch. IV, p. 45 n. 2"
  "Smith, 45 ff."                                  => "|45 ff"
  "Smith, 45 (emphasis added)"                     => "|45"
  "Smith, p. 4, 1990"                              => "|p. 4"
  "Smith, p. 1503"                                 => "|p. 1503"
  "Smith (1990: 45)"                               => "|45"
  "Roe v. Wade, 410 U.S. at 153."                  => "|at 153"
  "Smith, Works, vol. 2, p. 45."                   => "vol. 2|p. 45"
  "Smith, Works, 2:45."                            => "2:|45"
  "Smith, Works, II, 45."                          => "II|45"
  "Gibbon, ii. 345."                               => "ii|345"
  "Gibbon, ii., pp. 4-5."                          => "ii|pp. 4-5"
  "Gibbon, vol. ii. 345."                          => "vol. ii|345"
  "Gibbon, ii. 345 for the rest."                  => "ii|345"
  "Gibbon, ii, p. xii."                            => "ii|p. xii"
  "Hansard, cxii. 1503."                           => "cxii|1503"
  "Hansard, xc, col. 45."                          => "xc|col. 45"
  "Smith, xii, 45."                                => "xii|45"
  "Smith, xii."                                    => "|xii"
  "Smith, xii, xiv, 45."                           => "|xii, xiv, 45"
  "Smith, xii and 45."                             => "|xii and 45"
  "Smith, xii n. 3."                               => "|xii n. 3"
  "Smith, pp. xii, 45."                            => "|pp. xii, 45"
  "Smith, l. 45."                                  => "|l. 45"
  "Smith, xii. 40 people died."                    => "|xii"
  "Smith, xii. 1,000 died."                        => "|xii"
  "Smith, xii. 40% died."                          => "|xii"
  "Smith, xii. 1850 was worse."                    => "|xii"
  "Smith, xii. Table 3 has more."                  => "|xii"
  "Act 1998, s 3(1)(a)."                           => "|s 3(1)(a)"
  "Theft Act s.3A as amended"                      => "|s.3A"
  "Act 1998, ss 3(1)–4(2), 7 and 9(b)"             => "|ss 3(1)–4(2), 7 and 9(b)"
  "Act 1998, s 3(1)–(3), (5) (HL)."                => "|s 3(1)–(3), (5)"
  "Act 1998, sch 1, para 3(b)."                    => "|sch 1, para 3(b)"
  "Treaty, Art. 6(1)."                             => "|Art. 6(1)"
  "Treaty, art IV."                                => "|art IV"
  "SI 2003/123 reg 4."                             => "|reg 4"
  "R v S [2010] UKSC 1 [45]–[47], [50]."           => "|[45]–[47], [50]"
  "S v T plc [45] per Lord Hope."                  => "|[45]"
  "R v S [2010] UKSC 1 at [45]."                   => "|at [45]"
  "R v S [2010] AC 1, 9 [45]."                     => "|9 [45]"
  "R v S [45 judges sat]."                         => "none"
  "Smith, vol. 2. May 4, 1850 was a Saturday."     => "vol. 2|"
  "R v S [2010] UKSC 1."                           => "none"
  "Smith, S. 1990. Modern Art 12."                 => "none"
  "He relies on s 3, as in [12]."                  => "none"
  "Smith's 3, the 1850s 4, a [5](link)."           => "none"
  "Smith, Works, vol. II."                         => "vol. II|"
  "Smith, Mind, 12, no. 3 (1990): 45–67."          => "|45–67"
  "Smith, Mind, vol. 12, no. 3 (May 1990), 45."    => "|45"
  "Smith, Mind, 12 (1990), 45."                    => "|45"
  "Smith, History (OUP 1990) 45."                  => "|45"
  "Smith (1990) 12(3) MLR 45, 47."                 => "|47"
  "Smith, History, 1990."                          => "none"
  "Smith, History, 2020."                          => "none"
  "Smith, History, 2100."                          => "|2100"
  "Smith, § 3.2."                                  => "|§ 3.2"
  "Smith, 4, 7."                                   => "|4, 7"
  "Smith, p. 4, 40 people died"                    => "|p. 4"
  "John Smith, III."                               => "none"
  "Smith, History, 2nd ed."                        => "none"
  "Letter, 3 March 1850"                           => "none"
  "P. L. Travers, Chapter 11 Bankruptcy, c. 1900." => "none"
  "By 1850, 1,000 had left, ill. He died at 45."   => "none"
  "https://example.org/p.4,5"                      => "none"
}

// The same search, but it remembers nothing from one start to the next.
fn plain_find(mask: [u8]) -> Span? {
  for at in 0..mask.size {
    if not can_start_place(mask, at) or dates.read_at(mask, at) is not none { continue }
    if read_at(mask, at) is some(span) and span.is_complete(mask) { return span }
  }

  none
}

const list_items: List<Text> = [
  "4", "7-9", "4(1)", "s 3", "ss 3", "pp. 4", "p. 4", "ch. 2", "[47]", "2:4", "II", "ii", "1990",
]

const list_endings: List<Text> = [", ", ", ", ", ", " and ", " ", " (x), ", " died, "]

test "what a search remembers of a list doesn't change what it finds" (picks: List<(u8, u8)>) {
  var note = "Smith, "
  for (item, ending) in picks {
    note.add(list_items[Int(item) % list_items.size])
    note.add(list_endings[Int(ending) % list_endings.size])
  }

  mask = masks.mask_of(note + "4 died")
  expect find(mask, 0, mask.size) == plain_find(mask)

  // A search stops at its first find, so try the later starts too.
  var known = KnownTails()
  for at in 0..mask.size {
    expect read_span(mask, at, false, edit known) == read_at(mask, at)
  }
}

test "every label that's read is a kind of unit" {
  for label in unit_labels.pages + unit_labels.others + unit_labels.notes {
    expect (units.split("{label}4")[0].kind == :page)
      == (unit_labels.pages.has(label) or label is "at " | "page " | "pages ")
  }
}
