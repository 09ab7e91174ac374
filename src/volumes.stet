// Reads a volume and its page, in each of the ways that they're written, from a mask (masks.stet).
import ./dates { is_year_at }
import ./numerals { labeled_end, roman_end }
import ./page_lists { KnownTails, is_in_sentence, next_item, pages_end }
import ./places { Span }
import ./scanning { digits, is_digit_at, is_mark, is_word_byte, prefix_at }
import ./unit_labels

// What may come between a volume and its page or date.
pub const separators = ascii_set(".,: ")

// Returns where a volume's number begins, after its label if it has one.
fn after_volume_label(mask: [u8], start: Int) -> Int {
  label = prefix_at(mask, start, unit_labels.volumes)
  mask.skip(start + (label?.size else 0), " ")
}

// Such as the 12 of "12, p. 45". Without that label, it would be a page too.
fn bare_volume_end(mask: [u8], at: Int) -> Int? {
  end = mask.skip(at, digits)
  is_volume = end > at
    and mask.get(end) == ','
    and not is_year_at(mask, at)
    and labeled_end(mask, mask.skip(end + 1, " "), unit_labels.pages) is not none
  if is_volume { end } else { none }
}

// The same for one that a comma joins to whatever ends at `reached`.
pub fn bare_volume_after(mask: [u8], reached: Int) -> Int? {
  if mask.get(reached) == ',' { bare_volume_end(mask, mask.skip(reached + 1, " ")) } else { none }
}

// Such as "12, p. 45". In "vol. 2, 3, p. 45" or "12, 3, p. 45", the volume is both numbers.
fn read_bare_volume(mask: [u8], start: Int, edit known: KnownTails) -> Span? {
  first_end = labeled_end(mask, start, unit_labels.volumes)
    else roman_end(mask, start, "IVXLivxl")
    else mask.skip(start, digits)
  if first_end == start or is_year_at(mask, start) { return none }
  volume_end = try (bare_volume_end(mask, start) else bare_volume_after(mask, first_end))
  page_start = mask.skip(volume_end + 1, " ")
  Span { start, volume_end, page_start, page_end: try pages_end(mask, page_start, edit known) }
}

// Such as "2: 45", "vol. 2:45" or "II. 345", whose punctuation is kept.
fn read_marked_volume(mask: [u8], start: Int, edit known: KnownTails) -> Span? {
  number = after_volume_label(mask, start)
  volume_end = roman_end(mask, number, "IVXL") else mask.skip(number, digits)
  page_start = mask.skip(min(volume_end + 1, mask.size), " ")
  has_space = page_start > volume_end + 1
  before_page: places.Marks = match mask.get(volume_end) {
    some(':') => if has_space { ": " } else { ":" }
    // With neither a label nor a roman numeral, "45. 40" is a page and a sentence.
    some('.') if has_space and not is_digit_at(mask, start) => ". "
    else => return none
  }

  if volume_end == number or is_year_at(mask, number) or not is_digit_at(mask, page_start) {
    return none
  }

  if before_page == ". " and is_year_at(mask, page_start) { return none }
  page_end = try pages_end(mask, page_start, edit known)
  if has_space and is_in_sentence(mask, page_end) { return none }
  Span { start, volume_end, page_start, page_end, before_page }
}

// Returns where a volume in small roman numerals ends, and where what may be its page begins.
pub fn small_volume_at(mask: [u8], start: Int) -> (Int, Int)? {
  end = try roman_end(mask, after_volume_label(mask, start), "ivxlc")
  if unit_labels.like_numerals.any(word => mask[start..].starts_with(word)) { return none }

  page = mask.skip(end, separators)
  has_period = mask.get(end) == '.'
  is_page = match mask.get(page) {
    some('0'..='9') => has_period or not is_year_at(mask, page)
    some('A'..='Z') => false  // It begins a sentence, as in "xii. Table 3 has more".
    else => labeled_end(mask, page, unit_labels.pages) is not none
      or labeled_end(mask, page, unit_labels.others) is not none
      or (has_period and roman_end(mask, page, "ivxl") is not none)
  }

  if is_page { (end, page) } else { none }
}

// Returns a run of separators. If it ends in a space, that's the only space at either end.
fn marks_of(gap: [u8]) -> places.Marks {
  is_spaced = gap.ends_with(" ")
  kept = if is_spaced { gap.trim() } else { gap }
  var marks: places.Marks = ""
  for byte in kept {
    if not is_mark(byte) { panic("every separator is a mark") }
    marks.push(byte)
  }

  if is_spaced { marks.push(' ') }
  marks
}

// Such as "ii. 345", "ii, 345" or "ii, p. 345", whose punctuation is kept.
fn read_small_volume(mask: [u8], start: Int, edit known: KnownTails) -> Span? {
  (volume_end, page_start) = try small_volume_at(mask, start)
  end = try pages_end(mask, page_start, edit known)
  if is_digit_at(mask, page_start) and is_in_sentence(mask, end) { return none }

  // As in "v. 2, p. 4".
  if mask[mask.skip(page_start, digits)..].starts_with(", p.") { return none }

  before_page = marks_of(mask[volume_end..page_start])
  Span { start, volume_end, page_start, page_end: end, before_page }
}

// Returns where the "2:" of "2:45" ends. A longer number, such as a year, isn't a volume.
fn colon_volume_end(mask: [u8], start: Int) -> Int? {
  colon = mask.skip(start, digits)
  is_volume = start < colon <= start + 3 and mask.get(colon) == ':' and is_digit_at(mask, colon + 1)
  if is_volume { colon + 1 } else { none }
}

// Reads a volume, a page or both. The forms overlap, so each is tried before those that would
// misread it.
pub fn read_with_page(mask: [u8], start: Int, edit known: KnownTails) -> Span? {
  // "2:45" is also one numeral, so it mustn't reach the last form, even if it has no page.
  if colon_volume_end(mask, start) is some(volume_end) {
    page_end = try pages_end(mask, volume_end, edit known)
    return Span { start, volume_end, page_start: volume_end, page_end }
  }

  // Later forms would take the 3 of "ii, 3, p. 45" or "vol. 2, 3, p. 45" for a page.
  if read_bare_volume(mask, start, edit known) is some(span) { return span }

  // They'd take all of "vol. 2:45" for a volume, and find no page in "II. 345".
  if read_marked_volume(mask, start, edit known) is some(span) { return span }

  // They'd take "ii, 345" for two pages, and find none in "vol. ii. 345".
  if read_small_volume(mask, start, edit known) is some(span) { return span }

  // Such as "vol. 2, 45" or "II, 45". With no page it needs its label, unlike "John Smith, III".
  labeled = labeled_end(mask, start, unit_labels.volumes)
  if (labeled else roman_end(mask, start, "IVXL")) is some(volume_end) {
    page_start = next_item(mask, volume_end)
    if not is_year_at(mask, page_start)
        and pages_end(mask, page_start, edit known) is some(page_end) {
      return Span { start, volume_end, page_start, page_end }
    }

    if labeled is none { return none }
    return Span { start, volume_end, page_start: volume_end, page_end: volume_end }
  }

  // Pages alone come last, since most volumes could be taken for one.
  page_end = try pages_end(mask, start, edit known)
  Span { start, volume_end: start, page_start: start, page_end }
}

// Whether there's one such as "vol. 2" anywhere.
pub fn has_labeled(mask: [u8]) -> Bool {
  for at in 0..mask.size {
    if is_word_byte(mask.get(at - 1)) { continue }
    if labeled_end(mask, at, unit_labels.volumes) is not none { return true }
  }

  false
}
