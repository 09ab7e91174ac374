// Checks that dates are found, and that an ibid. keeps or replaces the right one.
import ./helpers { expect_mended, outcome_with, reordered, to_check, warnings }
import ./masks
import ./notes

fn date_in(note: Str) -> Text {
  found = find_all(masks.mask_of(note), 0, note.size)
  date = found.first() else return "none"
  "{note[date.start..date.end]}{if date.is_full() { "" } else { " (in part)" }}"
}

test date_in {
  "Times, 4 May 1850, 3."                    => "4 May 1850"
  "Times, May 4, 1850, 3."                   => "May 4, 1850"
  "Times, 31st\u{a0}Dec., 1850."             => "31st\u{a0}Dec., 1850"
  "Times, Sept. 5 1950."                     => "Sept. 5 1950"
  "Times, 4 SEP 1850."                       => "4 SEP 1850"
  "Times, 5 Sept., 2."                       => "5 Sept. (in part)"
  "Times, 5 Sept. He lied."                  => "5 Sept (in part)"
  "Times, May 5, 2."                         => "May 5 (in part)"
  "Review, June 1850, 2."                    => "June 1850 (in part)"
  "Smith, 5 may be wrong."                   => "none"
  "Smith, 5 Marx 1850, 32 March, 4 Ma 1850." => "none"
}

test "an ibid. that gives a date replaces the old date and page" {
  expect_mended(
    [
      "*The Times*, 4 May 1850, p. 3.",
      "Ibid., 5 May 1850, p. 2.",
      "Ibid., p. 7.",
      "Jones, *Owners*, 9.",
    ],
    [1, 4, 2, 3],
    [
      "*The Times*, 4 May 1850, p. 3.",
      "Jones, *Owners*, 9.",
      "*The Times*, 5 May 1850, p. 2.",
      "Ibid., p. 7.",
    ],
  )

  expect_mended(
    ["*Leeds Mercury*, 4 May 1850, p. 3.", "Ibid., 11 May 1850.", "Jones, *Owners*, 9."],
    [1, 3, 2],
    ["*Leeds Mercury*, 4 May 1850, p. 3.", "Jones, *Owners*, 9.", "*Leeds Mercury*, 11 May 1850."],
  )
}

test "ibid. doesn't stay after the wrong day's paper" {
  expect_mended(
    ["*New York Times*, May 4, 1950, 3.", "Ibid., Sept. 5, 1950, 2.", "Ibid., 7."],
    [1, 3, 2],
    [
      "*New York Times*, May 4, 1950, 3.",
      "*New York Times*, Sept. 5, 1950, 7.",
      "Ibid., Sept. 5, 1950, 2.",
    ],
  )
}

test "a bare ibid. keeps the date, and a page in words" {
  expect_mended(
    ["Bulletin 12, May 4, 1950.", "Ibid., May 5, 1950, A2.", "Ibid."],
    [3, 1, 2],
    ["Bulletin 12, May 5, 1950, A2.", "Bulletin 12, May 4, 1950.", "Ibid., May 5, 1950, A2."],
  )
}

test "a new volume replaces the date" {
  expect_mended(
    ["A, vol. 2, 4 May 1850, 3.", "Ibid., vol. 3, 9."],
    [2, 1],
    ["A, vol. 3, 9.", "A, vol. 2, 4 May 1850, 3."],
  )
}

test "a date before an ibid. in its own note is a citation, unless it's in a remark" {
  expect warnings(["A, 4.", "*The Times*, 4 May 1850; ibid., 5 May 1850."], [2, 1])
    == ["note [^2], now [^1], {notes.Doubt.inner_ibid.message}"]
  expect_mended(
    ["A, 4.", "He left on Monday, 6 May 1850. Ibid., 5."],
    [2, 1],
    ["He left on Monday, 6 May 1850. A, 5.", "A, 4."],
  )
}

test "a paper and its date, and then a full stop, come before an ibid. as a citation" {
  expect warnings(["A, 4.", "*The Times*, 4 May 1850. Ibid., 5."], [2, 1])
    == ["note [^2], now [^1], {notes.Doubt.inner_ibid.message}"]
}

fn date_to_check(old_notes: [Text]) -> Text { to_check("date", old_notes) }

test date_to_check {
  ["A, 4 May 1850, 3.", "Ibid., 5 May, 2."]                     => "A, 4 May 1850, 5 May, 2."
  ["A, May 4, 1850, 3.", "Ibid., Sept. 5, 2.", "Ibid., 7."]     => "A, May 4, 1850, Sept. 5, 7."
  ["A, 4 May 1850.", "Ibid., 5 May.", "Ibid., 6 May."]          => "A, 4 May 1850, 6 May."
  ["A, 3.", "Ibid., 5 May."]                                    => "A, 5 May."
  ["A, 4 May 1850.", "Ibid., 2; ibid., 5 May."]                 => "A, 4 May 1850, 2; A, 4 May 1850, 5 May."
  ["A (4 May 1850), 3.", "Ibid., 5 May 1850, 2."]               => "A (4 May 1850), 5 May 1850, 2."
  ["*A, 4 May 1850*, 3.", "Ibid., 5 May 1850."]                 => "*A, 4 May 1850*, 5 May 1850."
  ["A, 4 May 1850, B, 3.", "Ibid., 4.", "Ibid., 5 May 1850."]   => "A, 4 May 1850, B, 5 May 1850."
  ["A, 3. It's dated 4 May 1850.", "Ibid., 5 May 1850."]        => "A, 5 May 1850."
  ["A, 3.", "Ibid., B to C, 4 May 1850.", "Ibid., 5 May 1850."] => "A, 5 May 1850."
  ["A, May 1850, 3.", "Ibid., June 1850, 2."]                   => "A, May 1850, June 1850, 2."
  ["A, 4 May 1850.", "Ibid., 5–6 May 1850."]                    => "A, 4 May 1850, 5–6 May 1850."
  ["A, 4 May 1850.", "Ibid., entry for 5 May 1850."]            => "A, 4 May 1850, entry for 5 May 1850."
  ["A, 4 May 1850.", "Ibid., Monday, 6 May 1850.", "Ibid., 7."] => "A, 4 May 1850, 6 May 1850, 7."
  ["A, 4 May 1850.", "Ibid., 5 May.", "Ibid., 6 May 1850."]     => "none"
  ["A, 4 May 1850.", "Ibid. On 5 May he left."]                 => "none"
  ["A (4 May 1850), 3.", "Ibid., 7."]                           => "none"
  ["A, 3.", "Ibid., 5 May 1850."]                               => "none"
  ["A, 3.", "Ibid., B to C, 4 May 1850.", "Ibid., D to C, 5 May 1850."] => "none"
}

test "an ibid. whose date is unsettled doesn't stay after another day, and isn't combined" {
  expect reordered(["A, May 4, 1850.", "Ibid., May 5.", "Ibid., 7.", "Ibid., May 6."], [1, 4, 3, 2])
    == ["A, May 4, 1850.", "Ibid., May 6.", "A, May 4, 1850, May 5, 7.", "Ibid., May 5."]
  expect reordered(["A, 4 May 1850.", "Ibid., 5 May.", "A, 4 May 1851."], [1, 3, 2]).last()
    == "A, 4 May 1850, 5 May."
  expect reordered(["A, 4 May 1850.", "Ibid., 5 May.", "Ibid., 5 May."], [1, 2, 3]).size == 3
}

// In each of these, the @ is a date.
const dated_notes: List<Text> = [
  "*A*, @, p. 3.",
  "*A*, @, 3.",
  "*A*, @.",
  "*A* (@), p. 3.",
  "*A*, @, col. 3.",
  "*A*, vol. 2, @, p. 3.",
  "*A*, p. 3, @.",
  "*A*, 3, @.",
  "Letter of @, p. 3.",
  "*A*, @ (n 4).",
  "Ibid., @, p. 3.",
  "Ibid. @, p. 3.",
  "Ibid., @.",
]

// The new text and the notices, with slashes in the dates.
fn with_dates(mark: Str, note: Str, ibid: Str, references: Bool) -> List<Text> {
  pairs = ["4/5/1850", "19/11/2001"].map(date => (date.replace("/", mark), "{date}"))
  (one, other) = (note.replace("@", pairs[0].0), note.replace("@", pairs[1].0))
  outcome_with(
    pairs,
    ["*A*, 4.", one, ibid, "*B*, 7.", other, ibid],
    [4, 2, 6, 5, 3, 1],
    references,
  )
}

test "wherever it stands, a date with full stops is kept as one with slashes is" {
  note = each(dated_notes)
  ibid = each("Ibid.", "Ibid., p. 5.", "Ibid., 5.")
  references = each(false, true)
  expect with_dates(".", note, ibid, references) == with_dates("/", note, ibid, references)
}
