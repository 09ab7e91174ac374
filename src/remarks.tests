// Checks that a remark isn't taken in silence for a page or a source.
import ./helpers { expect_mended, markers_of, reordered, warnings }

test "a remark on emphasis doesn't take the place of the page" {
  expect_mended(
    ["Smith, *Mills*, 45.", "Ibid., Smith's emphasis.", "Jones, *Owners*, 9."],
    [1, 3, 2],
    ["Smith, *Mills*, 45.", "Jones, *Owners*, 9.", "Smith, *Mills*, 45, Smith's emphasis."],
  )
}

fn is_warned_of(label: Int, old_notes: [Text], order: [Int]) -> Bool {
  warnings(old_notes, order).any(warning => {
    warning.starts_with("note [^{label}]") and warning.contains("check")
  })
}

test "however it's worded, a remark on emphasis, italics or translation keeps the page" {
  word = each("emphasis", "Emphasis", "italics", "Italics", "translation", "Translation")
  remark = each("{word} added", "My {word}", "J. Smith’s {word}", "*{word} mine*")
  expect_mended(
    ["*A*, 45.", "Ibid., {remark}.", "Ibid.", "*A*, 50."],
    [3, 4, 2, 1],
    ["*A*, 45.", "*A*, 50.", "*A*, 45, {remark}."],
  )
}

test "whatever words follow an ibid., the page stays or there's a warning" {
  page = each("45", "pp. 45–67", "ch. 45", "s 45")
  first = each("Preface", "Smith's", "I think", "as", "“Wages”", "*Wages*", "Dr. Lee's")
  words = "{first}{each("", " view", " emphasis", ", my italics")}"
  old_notes: List<Text> = ["*A*, {page}.", "Ibid., {words}.", "Ibid."]
  for label in [2, 3] {
    order: List<Int> = [label, 1, 5 - label]
    moved = reordered(old_notes, order)[0]
    expect moved.starts_with("*A*, {page}") or is_warned_of(label, old_notes, order)
  }

  // Warned of or not, it isn't combined with the same words after another page.
  expect markers_of(old_notes + ["*A*, 9.", "Ibid., {words}."], [2, 5]) == "[^1][^2]"
}

test "words that replace the page stay an ibid. after another page of the same source" {
  expect_mended(
    ["*A*, 45.", "Ibid., Preface.", "*A*, 50."],
    [1, 3, 2],
    ["*A*, 45.", "*A*, 50.", "Ibid., Preface."],
  )
}

test "an ibid. that's spelled out from a remark is warned of" {
  old_notes: List<Text> = ["The figure is disputed.", "Ibid., 46.", "Jones, *Owners*, 9."]
  expect reordered(old_notes, [1, 3, 2]).last() == "The figure is disputed, 46."
  expect warnings(old_notes, [1, 3, 2])
    == ["note [^2], now [^3], is spelled out, but check its source: The figure is disputed, 46."]
}

test "however far back a note with no sign of a citation is, its ibids are warned of and kept apart" {
  remark = each(
    "It is disputed.",
    "Smith's figure, like the owners', is disputed",
    "See Smith.",
    "**Note:** `it` is disputed.",
    "It is disputed.[^6]",
    "It is disputed.[^99]",
  )
  ibid = each("Ibid.", "Ibid., 46.", "So says ibid., 5 May.")
  old_notes: List<Text> = [remark, ibid, ibid, "Ibid., 7.", "*B*, 1.", "*C*, 2."]
  order: List<Int> = [5, 2, 1, 6, 3, 4]
  expect [2, 3, 4].all(label => is_warned_of(label, old_notes, [label, 1, 5, 6]))
  expect reordered(old_notes, order).size == old_notes.size

  // While nothing has moved, there's nothing to check.
  expect not [2, 3, 4].any(label => is_warned_of(label, old_notes, [1, 2, 3, 4, 5, 6]))
}

test "a digit, a page, italics or quotation marks make a note a source" {
  note = each(
    "Smith 1990.",
    "Smith, xii.",
    "Smith, *Mills*.",
    "Smith, _Mills_.",
    "Smith, <i>Mills</i>.",
    "Smith, ***Mills***.",
    "Smith, “Mills”.",
    "Smith, \"Mills\".",
    "Smith, 'Mills'.",
    "Smith, ‘Mills’.",
    "Smith, „Mills“.",
    "Smith, «Mills».",
    "Wages fell. Smith, 52.",
  )
  old_notes: List<Text> = [note, "Ibid., 46.", "Ibid., 46."]
  expect warnings(old_notes, [2, 1, 3]) == []
  expect markers_of(old_notes, [1, 2, 3]) == "[^1][^2][^2]"
}

test "a remark before a citation is copied with it" {
  expect reordered(["Wages fell. Smith, 52.", "Ibid., 46."], [2, 1])[0] == "Wages fell. Smith, 46."
}
