// Checks that an ibid. keeps its volume, however that's written.
import ./helpers { expect_mended, last_spelled, markers_of, reordered, to_check }

test "ibid. keeps a volume in small roman numerals" {
  expect_mended(
    ["Gibbon, *Decline*, ii. 345.", "Ibid., 350.", "Gibbon, *Decline*, iii. 12."],
    [1, 3, 2],
    ["Gibbon, *Decline*, ii. 345.", "Gibbon, *Decline*, iii. 12.", "Gibbon, *Decline*, ii. 350."],
  )
}

test "the same page of two volumes isn't combined" {
  expect_mended(
    [
      "Gibbon, *Decline*, ii, p. 345.",
      "Ibid., p. 350.",
      "Ibid., iii, p. 12.",
      "Ibid., p. 350.",
      "Jones, *Owners*, 9.",
      "Lee, *Looms*, 2.",
    ],
    [1, 5, 2, 6, 4, 3],
    [
      "Gibbon, *Decline*, ii, p. 345.",
      "Jones, *Owners*, 9.",
      "Gibbon, *Decline*, ii, p. 350.",
      "Lee, *Looms*, 2.",
      "Gibbon, *Decline*, iii, p. 350.",
      "Ibid., iii, p. 12.",
    ],
  )
}

test "a small roman numeral is a page, unless a page follows it" {
  expect_mended(
    [
      "Smith, *Mills*, xii–xiv.",
      "Ibid., 50.",
      "Jones, *Owners*, 9.",
      "Hume, *History*, iv, 20.",
      "Ibid., 31.",
      "Lee, *Looms*, 2.",
    ],
    [1, 3, 2, 6, 5, 4],
    [
      "Smith, *Mills*, xii–xiv.",
      "Jones, *Owners*, 9.",
      "Smith, *Mills*, 50.",
      "Lee, *Looms*, 2.",
      "Hume, *History*, iv, 31.",
      "Hume, *History*, iv, 20.",
    ],
  )
}

test "the marks after such a volume are kept, and only tidied if they end in a space" {
  (typed, kept) = each((".", "."), (" ,.", " ,."), (" ,  ", ", "), (". , ", ". , "), ("  ", " "))
  expect last_spelled("xii{typed}45|, 46") == "xii{kept}46."
}

test "ibid. stays after the same volume, however that's punctuated" {
  expect_mended(
    ["A, ii. 4.", "Ibid., 5.", "A, ii, 9."],
    [1, 3, 2],
    ["A, ii. 4.", "A, ii, 9.", "Ibid., 5."],
  )
}

test "an ibid. keeps a volume that has a colon or a full stop after it" {
  expect reordered(["A, 2: 45.", "Ibid., 52."], [2, 1])[0] == "A, 2: 52."
  expect reordered(["A, vol. 2:45.", "Ibid., 52."], [2, 1])[0] == "A, vol. 2:52."
  expect reordered(["A, II, 45.", "Ibid., III. 12.", "Ibid., 14."], [3, 2, 1])[0] == "A, III. 14."
}

test "an old volume isn't doubled in silence" {
  expect to_check("page", ["A, vol. 2 (Leeds, 1990), 45.", "Ibid., vol. 3, 12."])
    == "A, vol. 2 (Leeds, 1990), vol. 3, 12."
}

test "an ibid. keeps a volume or a date in plain figures" {
  (twelve, thirty) = ("*Annual Register*, 12, p. 45.", "*Annual Register*, 30, p. 7.")
  (may, august) = ("*The Times*, 4.5.1850, p. 3.", "*The Times*, 9.8.1871, p. 2.")
  expect_mended(
    [twelve, "Ibid., p. 50.", thirty, may, "Ibid., p. 5.", august],
    [1, 3, 2, 4, 6, 5],
    [twelve, thirty, "*Annual Register*, 12, p. 50.", may, august, "*The Times*, 4.5.1850, p. 5."],
  )
}

test "each ibid. that's parted from a volume in figures gains its own label" {
  (register, lee, jones) =
    ("*Annual Register*, 12, p. 45.", "Lee, *Looms*, 2.", "Jones, *Owners*, 9.")
  expect_mended(
    [register, "Ibid., 50.", "Ibid., 60–62.", lee, jones],
    [1, 4, 2, 5, 3],
    [register, lee, "*Annual Register*, 12, p. 50.", jones, "*Annual Register*, 12, pp. 60–62."],
  )
}

test last_spelled {
  "12, 45|, p. 50"                => "p. 50."
  "12, pp. 45–67|, p. 50"         => "12, p. 50."
  "12,\u{a0}p.45|, p. 50"         => "12, p. 50."
  "12, p. 45|, 50"                => "12, p. 50."
  "12, p. 45|, 50–52"             => "12, pp. 50–52."
  "12, p. 45|, xii"               => "12, p. xii."
  "12, p. 45, 4 May 1850|, p. 50" => "12, 4 May 1850, p. 50."
  "12, p. 45|, n. 3"              => "12, p. 45, n. 3."
  "12, p. 45, col. 1|, col. 2"    => "12, p. 45, col. 2."
  "12, p. 45|, 13, p. 7|, p. 9"   => "13, p. 9."
  "vol. 12, p. 45|, 13, p. 7"     => "13, p. 7."
  "12, p. 45|, vol. 13, 7"        => "vol. 13, 7."
  "1850, p. 45|, p. 50"           => "1850, p. 50."
  "no. 12, p. 45|, 50"            => "no. 12, 50. (check)"
  "ch. 12, p. 45|, p. 50"         => "p. 50."
  "§§4, 7, p. 45|, §9"            => "§9."
  "II, 3, p. 45|, 50"             => "II, 3, p. 50."
  "II, 3, p. 45|, III, 1, p. 7"   => "III, 1, p. 7."
  "II, 3, p. 45|, 4, p. 7"        => "4, p. 7. (check)"
  "12, p. 45, 13, p. 7|, p. 9"    => "[source unclear: *A*, 12, p. 45, 13, p. 7], p. 9. (check)"
  "1.5.20|, 1.6.2"                => "1.6.2."
  "§ 4.5.1850|, § 4.6"            => "§ 4.6."
}

test "what's spelled out still has its volume on the next run, and isn't two pages" {
  volume = each("12", "vol. 2, 12", "xii, 3", "4, 12")
  page = each("50", "50ff", "50, 52", "50 n. 3", "p. 50")
  (full, ibid) = ("*A*, {volume}, p. 45.", "Ibid., {page}.")
  first_run = reordered([full, ibid], [2, 1])[0]
  expect reordered([first_run, "Ibid., p. 9."], [2, 1])[0] == "*A*, {volume}, p. 9."
  expect markers_of([full, ibid, "*A*, {volume}, 50."], [3, 2]) == "[^1][^2]"
}
