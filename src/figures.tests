// Checks that a volume or a date in plain figures is kept.
import ./helpers { expect_mended, last_spelled, markers_of, outcome_with, reordered }

test "an ibid. keeps a volume or a date in plain figures" {
  (twelve, thirty) = ("*Annual Register*, 12, p. 45.", "*Annual Register*, 30, p. 7.")
  (may, august) = ("*The Times*, 4.5.1850, p. 3.", "*The Times*, 9.8.1871, p. 2.")
  expect_mended(
    [twelve, "Ibid., p. 50.", thirty, may, "Ibid., p. 5.", august],
    [1, 3, 2, 4, 6, 5],
    [twelve, thirty, "*Annual Register*, 12, p. 50.", may, august, "*The Times*, 4.5.1850, p. 5."],
  )
}

test "each ibid. that's parted from a volume in figures gains its own label" {
  (register, lee, jones) =
    ("*Annual Register*, 12, p. 45.", "Lee, *Looms*, 2.", "Jones, *Owners*, 9.")
  expect_mended(
    [register, "Ibid., 50.", "Ibid., 60–62.", lee, jones],
    [1, 4, 2, 5, 3],
    [register, lee, "*Annual Register*, 12, p. 50.", jones, "*Annual Register*, 12, pp. 60–62."],
  )
}

test last_spelled {
  "12, 45|, p. 50"                => "p. 50."
  "12, pp. 45–67|, p. 50"         => "12, p. 50."
  "12,\u{a0}p.45|, p. 50"         => "12, p. 50."
  "12, p. 45|, 50"                => "12, p. 50."
  "12, p. 45|, 50–52"             => "12, pp. 50–52."
  "12, p. 45|, xii"               => "12, p. xii."
  "12, p. 45, 4 May 1850|, p. 50" => "12, 4 May 1850, p. 50."
  "12, p. 45|, n. 3"              => "12, p. 45, n. 3."
  "12, p. 45, col. 1|, col. 2"    => "12, p. 45, col. 2."
  "12, p. 45|, 13, p. 7|, p. 9"   => "13, p. 9."
  "vol. 12, p. 45|, 13, p. 7"     => "13, p. 7."
  "12, p. 45|, vol. 13, 7"        => "vol. 13, 7."
  "1850, p. 45|, p. 50"           => "1850, p. 50."
  "no. 12, p. 45|, 50"            => "no. 12, 50. (check)"
  "ch. 12, p. 45|, p. 50"         => "p. 50."
  "§§4, 7, p. 45|, §9"            => "§9."
  "II, 3, p. 45|, 50"             => "II, 3, p. 50."
  "II, 3, p. 45|, III, 1, p. 7"   => "III, 1, p. 7."
  "II, 3, p. 45|, 4, p. 7"        => "4, p. 7. (check)"
  "12, p. 45, 13, p. 7|, p. 9"    => "[source unclear: *A*, 12, p. 45, 13, p. 7], p. 9. (check)"
  "1.5.20|, 1.6.2"                => "1.6.2."
  "§ 4.5.1850|, § 4.6"            => "§ 4.6."
}

test "what's spelled out still has its volume on the next run, and isn't two pages" {
  volume = each("12", "vol. 2, 12", "xii, 3", "4, 12")
  page = each("50", "50ff", "50, 52", "50 n. 3", "p. 50")
  (full, ibid) = ("*A*, {volume}, p. 45.", "Ibid., {page}.")
  first_run = reordered([full, ibid], [2, 1])[0]
  expect reordered([first_run, "Ibid., p. 9."], [2, 1])[0] == "*A*, {volume}, p. 9."
  expect markers_of([full, ibid, "*A*, {volume}, 50."], [3, 2]) == "[^1][^2]"
}

// In each of these, the @ is a date.
const dated_notes: List<Text> = [
  "*A*, @, p. 3.",
  "*A*, @, 3.",
  "*A*, @.",
  "*A* (@), p. 3.",
  "*A*, @, col. 3.",
  "*A*, vol. 2, @, p. 3.",
  "*A*, p. 3, @.",
  "*A*, 3, @.",
  "Letter of @, p. 3.",
  "*A*, @ (n 4).",
  "Ibid., @, p. 3.",
  "Ibid. @, p. 3.",
  "Ibid., @.",
]

// The new text and the notices, with slashes in the dates.
fn with_dates(mark: Str, note: Str, ibid: Str, references: Bool) -> List<Text> {
  pairs = ["4/5/1850", "19/11/2001"].map(date => (date.replace("/", mark), "{date}"))
  (one, other) = (note.replace("@", pairs[0].0), note.replace("@", pairs[1].0))
  outcome_with(
    pairs,
    ["*A*, 4.", one, ibid, "*B*, 7.", other, ibid],
    [4, 2, 6, 5, 3, 1],
    references,
  )
}

test "wherever it stands, a date with full stops is kept as one with slashes is" {
  note = each(dated_notes)
  ibid = each("Ibid.", "Ibid., p. 5.", "Ibid., 5.")
  references = each(false, true)
  expect with_dates(".", note, ibid, references) == with_dates("/", note, ibid, references)
}
