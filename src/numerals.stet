// Reads the numbers in a place, such as "45", "xii", "4-5" or "ch. 3", from a mask (masks.stet).
// Each function returns where the thing that begins at `at` ends, if one does.
import ./dates { is_year_at }
import ./scanning { digits, is_digit_at, prefix_at, word_bytes }

// A word that has only these letters. No numeral has "ll", and refusing it rules out the "ll." of
// lines, and words such as "ill." or "vill".
pub fn roman_end(mask: [u8], at: Int, allowed: Str) -> Int? {
  end = mask.skip(at, word_bytes)
  word = mask[at..end]
  is_roman = word.all(byte => allowed.has(byte)) and not word.lower_ascii().contains("ll")
  if end > at and is_roman { end } else { none }
}

// Such as 45, 45n3, 12v, 3.2, 1,204 or xii.
fn numeral_end(mask: [u8], at: Int) -> Int? {
  if not is_digit_at(mask, at) { return roman_end(mask, at, "ivxl") }
  var end = mask.skip(at, word_bytes)
  while mask.get(end) is some('.' | ':' | ',') and is_digit_at(mask, end + 1) {
    end = mask.skip(end + 1, word_bytes)
  }

  end
}

const and_following: List<Text> = ["ff.", "et seq."]

// A numeral, a range of them, or one with "ff" after it.
pub fn range_end(mask: [u8], at: Int) -> Int? {
  end = try numeral_end(mask, at)
  next = mask.skip(end, " ")
  if and_following.first_where(words => mask[next..].starts_with(words)) is some(words) {
    return next + words.size - ".".size
  }

  if mask[next..].starts_with("to ") and is_digit_at(mask, next + "to ".size) {
    return numeral_end(mask, next + "to ".size)
  }

  if mask.get(next) != '-' { return end }
  numeral_end(mask, mask.skip(mask.skip(next, "-"), " ")) else end
}

// The same with no label. As with "4/5/1850", only the first number of "4.5.1850" could be a page.
pub fn bare_end(mask: [u8], at: Int) -> Int? {
  if dates.has_full_stops_at(mask, at) { mask.skip(at, digits) } else { range_end(mask, at) }
}

// One of these labels, and then a numeral or a range.
pub fn labeled_end(mask: [u8], at: Int, labels: [Text]) -> Int? {
  label = try prefix_at(mask, at, labels)
  number = mask.skip(at + label.size, " ")

  // A short label could be an initial, as in "P. L. Travers" or "Thompson, E. P. 1963".
  if label.size <= 2 and mask[at] is 'A'..='Z' and is_year_at(mask, number) { return none }
  range_end(mask, number) else if label.size > 2 { roman_end(mask, number, "IVXL") } else { none }
}
