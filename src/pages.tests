// Checks that a page which is written in a less usual way is carried over whole, or warned of.
import ./helpers { expect_mended, reordered, warnings }

test "a bare ibid. takes the whole of the page before it" {
  place = each("p. 1,204", "pp. 52 & 54", "pp. 52 to 54", "pp. 52 et seq", "vol. 2: 45", "II. 45")
  expect_mended(["A, {place}.", "Ibid.", "B, 7."], [3, 2, 3, 1], ["B, 7.", "A, {place}."])
}

test "ibid. doesn't stay after a page that only begins the same" {
  expect reordered(["A, p. 1,204.", "Ibid.", "A, p. 1,350."], [3, 2, 1])
    == ["A, p. 1,350.", "A, p. 1,204."]
}

test "an ibid. keeps a volume that has a colon or a full stop after it" {
  expect reordered(["A, 2: 45.", "Ibid., 52."], [2, 1])[0] == "A, 2:52."
  expect reordered(["A, vol. 2:45.", "Ibid., 52."], [2, 1])[0] == "A, vol. 2:52."
  expect reordered(["A, II, 45.", "Ibid., III. 12.", "Ibid., 14."], [3, 2, 1])[0] == "A, III. 14."
}

// Returns the last note, once it's been moved to the front, if there's a warning about its page.
fn page_to_check(old_notes: [Text]) -> Text {
  in_order = List.filled_by(old_notes.size, index => index + 1)
  expect_mended(old_notes, in_order, old_notes)
  found = warnings(old_notes, [old_notes.size] + in_order)
  if found.is_empty() { return "none" }
  expect found.size == 1
  found[0].cut_text("is spelled out, but check its page: ").1 else "another warning"
}

test page_to_check {
  ["A, p. 45.", "Ibid. (p. 52)."]                 => "A, p. 45 (p. 52)."
  ["A, p. 45.", "Ibid., esp. p. xii."]            => "A, p. 45, esp. p. xii."
  ["A, p. 45.", "Ibid., p. A4.", "Ibid."]         => "A, p. 45."
  ["A, pp. 998, 1002.", "Ibid."]                  => "A, pp. 998."
  ["A, 1850, 4.", "Ibid., 1851, 7.", "Ibid., 9."] => "A, 1850, 9."
  ["A, 998.", "Ibid., 1002."]                     => "none"
  ["A, p. 45.", "Ibid., n. 3."]                   => "none"
  ["A, p. 45. 40 people died.", "Ibid."]          => "none"
  ["A, p. 45, https://doi.org/10.1/2.", "Ibid."]  => "none"
  ["A, p. 45 (on the 1850 strike).", "Ibid."]     => "none"
  ["A, p. 45.", "Ibid., 5; B, 7."]                => "none"
  ["A, p. 45.", "He says so (ibid.) 3 times."]    => "none"
}
