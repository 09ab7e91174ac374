// Checks that a page which is written in a less usual way is carried over whole, or warned of.
import ./helpers { expect_mended, markers_of, reordered, to_check, warnings }

test "a bare ibid. takes the whole of the page before it" {
  place = each("p. 1,204", "pp. 52 & 54", "pp. 52 to 54", "pp. 52 et seq", "vol. 2: 45", "II. 45")
  expect_mended(["A, {place}.", "Ibid.", "B, 7."], [3, 2, 3, 1], ["B, 7.", "A, {place}."])
}

test "ibid. doesn't stay after a page that only begins the same" {
  expect reordered(["A, p. 1,204.", "Ibid.", "A, p. 1,350."], [3, 2, 1])
    == ["A, p. 1,350.", "A, p. 1,204."]
}

fn page_to_check(old_notes: [Text]) -> Text { to_check("page", old_notes) }

test page_to_check {
  ["A, p. 45.", "Ibid. (p. 52)."]                  => "A, p. 45 (p. 52)."
  ["A, p. 45.", "Ibid., esp. p. xii."]             => "A, p. 45, esp. p. xii."
  ["A, p. 45.", "Ibid., p. A4.", "Ibid."]          => "A, p. 45."
  ["A, 1850, 4.", "Ibid., 1851, 7.", "Ibid., 9."]  => "A, 1850, 9."
  ["A, 998.", "Ibid., 1002."]                      => "none"
  ["A, p. 45.", "Ibid., n. 3."]                    => "none"
  ["A, p. 45. 40 people died.", "Ibid."]           => "none"
  ["A, p. 45, https://doi.org/10.1/2.", "Ibid."]   => "none"
  ["A, p. 45, doi:10.1000/2.", "Ibid."]            => "none"
  ["A, p. 45.", "Ibid., 5; B, 7."]                 => "none"
  ["A, p. 45.", "He says so (ibid.) 3 times."]     => "none"
  ["A, p. 45.", "Ibid., Preface."]                 => "A, Preface."
  ["A, p. 45.", "Ibid., Preface.", "Ibid., n. 3."] => "A, Preface, n. 3."
  ["A, p. 45.", "Ibid., Preface, my italics."]     => "A, Preface, my italics."
  ["A, p. 45.", "Ibid., “On Translation”."]        => "A, “On Translation”."
  ["A, p. 45.", "Ibid., Preface.", "Ibid., 50."]   => "none"
  ["A, p. 45.", "Ibid., Preface, xii."]            => "none"
  ["A, p. 45.", "Ibid., Letter 14."]               => "none"
  ["A, p. 45.", "Ibid., passim."]                  => "none"
  ["A, p. 45.", "Ibid., 5 May 1850, Editorial."]   => "none"
  ["*A*.", "Ibid., Preface.", "Ibid., Epilogue."]  => "none"
}

test "a year after a page is quoted, and puts the page in doubt only if it's close" {
  spelled = "note [^2], now [^1], is spelled out, but check"
  expect warnings(["A, pp. 998, 1002.", "Ibid."], [2, 1])
    == ["{spelled} its page and whether it needs \"1002\": A, pp. 998."]
  expect warnings(["A, p. 45 (on the 1850 strike).", "Ibid."], [2, 1])
    == ["{spelled} whether it needs \"(on the 1850 strike)\": A, p. 45."]
  for note in ["A, pp. 998, 1002.", "A, p. 45 (on the 1850 strike)."] {
    expect_mended([note, "Ibid."], [1, 2], [note, "Ibid."])
  }
}

const labels: List<Text> = ["", "p. ", "pp. ", "at ", "esp. ", "p. A", "vol. ", "section "]

const joiners: List<Text> = [
  ",",
  ", ",
  ":",
  ": ",
  ".",
  "/",
  " / ",
  "-",
  "\u{2011}",
  "−",
  " & ",
  " to ",
  " or ",
  " and ",
  "+",
  " (",
  " [",
  ", esp. ",
  " bis, ",
  ",&nbsp;",
  "~",
  "; ",
]

fn pick_from(choices: [Text], pick: u8) -> Str { choices[Int(pick) % choices.size] }

fn numbers_in(note: Str) -> List<Text> {
  spaced = note.bytes.map(byte => if byte.is_digit() { byte } else { ' ' })
  spaced.words().map(number => number.utf8_lossy())
}

// The place is in a full note, or in an ibid. after one that has another page.
fn notes_citing(place: Str, is_in_ibid: Bool) -> List<Text> {
  if is_in_ibid { ["A, p. 9.", "Ibid., {place}."] } else { ["B, p. 9.", "A, {place}."] }
}

test "however a place is written, a bare ibid. leads to all of it, or there's a warning" (
  label: u8,
  joiner: u8,
  is_in_ibid: Bool,
) {
  start = "{pick_from(labels, label)}52{pick_from(joiners, joiner)}"
  for last in ["354", "1002"] {
    old_notes = notes_citing("{start}{last}", is_in_ibid) + ["Ibid."]
    moved = reordered(old_notes, [3, 1, 2])[0]
    is_warned = warnings(old_notes, [3, 1, 2]).any(warning => warning.starts_with("note [^3]"))
    expect numbers_in(moved) == ["52", last] or is_warned

    // Warned of or not, it can't stay after a place that ends differently, or join that one's ibid.
    both = old_notes + notes_citing("{start}777", is_in_ibid) + ["Ibid."]
    expect not reordered(both, [4, 5, 3]).first_items(3).has("Ibid.")
    expect markers_of(both, [3, 6]) == "[^1][^2]"
  }
}

test "an old page isn't doubled in silence" {
  expect page_to_check(["A, 45 on wages.", "Ibid., 52."]) == "A, 45 on wages, 52."
}

test "whatever follows a page, a later ibid. drops it or is warned of" {
  page = each("45", "p. 45", "ch. 45", "section 45(1)", "Schedule 45")
  remark = each("", " on wages", ", Smith’s emphasis", " (1973)", ", “Wages”", "!", " passim")
  old_notes: List<Text> = ["A, {page}{remark}.", "Ibid., 52.", "Ibid."]
  for label in [2, 3] {
    order: List<Int> = [label, 1, 5 - label]
    is_warned = warnings(old_notes, order).any(warning => warning.starts_with("note [^{label}]"))
    expect numbers_in(reordered(old_notes, order)[0]) == ["52"] or is_warned
  }
}
