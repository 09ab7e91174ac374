// Spells out the note's first ibid., after a note that cites "Smith, vol. 2, p. 4".
fn spelled(note: Str) -> Text {
  found = find_all(note, masks.mask_of(note))
  ibid = found.ibids.first() else return "none"
  citation =
    ibid.read_after(Citation { source: "Smith", volume: "vol. 2", page: units.split("p. 4") })
  "{note[..ibid.start]}{ibid.spelled_as(citation)}{note[ibid.end..]}"
}

test spelled {
  "Ibid."                              => "Smith, vol. 2, p. 4."
  "ibidem"                             => "Smith, vol. 2, p. 4"
  "IBID., pp.\u{a0}5–6."               => "Smith, vol. 2, pp.\u{a0}5–6."
  "ibid 5"                             => "Smith, vol. 2, 5"
  "Ib. at 5."                          => "Smith, vol. 2, at 5."
  "Ibid.: 1503."                       => "Smith, vol. 2, 1503."
  "Ibid., vol. 3, 5."                  => "Smith, vol. 3, 5."
  "Ibid., vol. 3."                     => "Smith, vol. 3."
  "Ibid., iii. 5."                     => "Smith, iii. 5."
  "Ibid., xii."                        => "Smith, vol. 2, xii."
  "Ibid., 5 May 1850, 2."              => "Smith, vol. 2, 5 May 1850, 2."
  "Ibid., 5 May 1850, emphasis added." => "Smith, vol. 2, 5 May 1850, emphasis added."
  "ibid May 5, 1850"                   => "Smith, vol. 2, May 5, 1850"
  "Ibid., p. 2, 5 May 1850."           => "Smith, vol. 2, 5 May 1850, p. 2."
  "Ibid. 5 May 1850 was wet."          => "Smith, vol. 2, p. 4. 5 May 1850 was wet."
  "ibid [47] per Lord Hope."           => "Smith, vol. 2 [47] per Lord Hope."
  "Ibid. at [47]."                     => "Smith, vol. 2 at [47]."
  "See ibid s 4 above."                => "See Smith, vol. 2, s 4 above."
  "Ibid., 3:5."                        => "Smith, 3:5."
  "Ibid., Preface. He lied."           => "Smith, vol. 2, Preface. He lied."
  "Ibid., no. 14."                     => "Smith, vol. 2, no. 14."
  "Ibid., s.v. “Rome.”"                => "Smith, vol. 2, s.v. “Rome.”"
  "In ibid., Smith lied."              => "In Smith, vol. 2, p. 4, Smith lied."
  "Ibid., n. 3."                       => "Smith, vol. 2, p. 4, n. 3."
  "Ibid., emphasis added."             => "Smith, vol. 2, p. 4, emphasis added."
  "Ibid. 40 people died."              => "Smith, vol. 2, p. 4. 40 people died."
  "See ibid. for more."                => "See Smith, vol. 2, p. 4 for more."
  "He denies it (ibid., 5)."           => "He denies it (Smith, vol. 2, 5)."
  "*Ibid.*"                            => "Smith, vol. 2, p. 4."
  "_Ibid_., 5."                        => "Smith, vol. 2, 5."
  "<i>Ibid.,</i> 5."                   => "Smith, vol. 2, 5."
  "*Ibid.,* emphasis added."           => "Smith, vol. 2, p. 4, emphasis added."
  "**Ibid., 5.**"                      => "Smith, vol. 2, 5."
  "*See ibid.*, 5."                    => "*See* Smith, vol. 2, 5."
  "*He lies (ibid.*, 5)."              => "*He lies* (Smith, vol. 2, 5)."
  "_He lies—ibid., 5_."                => "_He lies_—Smith, vol. 2, 5."
  "**See&nbsp;ibid.**"                 => "**See**&nbsp;Smith, vol. 2, p. 4."
  "*Ibid.;* p. 5 is wrong."            => "Smith, vol. 2, p. 4; p. 5 is wrong."
  "*See ibid. at 5,* emphasis added."  => "*See* Smith, vol. 2, at 5, emphasis added."
  "*See ibid., 5ff.*; he lied."        => "*See* Smith, vol. 2, 5ff.; he lied."
  "*Ibid.:* 5."                        => "Smith, vol. 2, 5."
  "*See ibid. for more.*"              => "*See Smith, vol. 2, p. 4 for more.*"
  "*(ibid.*)"                          => "*(Smith, vol. 2, p. 4*)"
  "*See* ibid.*"                       => "*See* Smith, vol. 2, p. 4.*"
  "Libido, Ibidun, ad lib."            => "none"
  "The word “ibid.” is Latin."         => "none"
  "https://example.org/ibid.html"      => "none"
}
