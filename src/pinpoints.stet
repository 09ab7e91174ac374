// Reads legal pinpoints, such as "s 3(1)(a)" or "[45]–[47]", which count as pages. It reads masks
// (masks.stet).
import ./dates { is_year_at }
import ./numerals
import ./page_lists { next_item }
import ./scanning { digits, is_digit_at, is_word_byte, letters, word_bytes }
import ./unit_labels

// Takes in "(1)(a)", "(1)-(3)" or "(1) and (2)", but not a remark such as "(HL)".
fn subsections_end(mask: [u8], start: Int) -> Int {
  var end = start
  loop {
    open = next_item(mask, mask.skip(end, "-"))
    if mask.get(open) != '(' or is_year_at(mask, open + 1) { return end }
    close = mask.skip(open + 1, word_bytes)
    is_subsection = is_digit_at(mask, open + 1)
      or close == open + 2
      or numerals.roman_end(mask, open + 1, "ivx") == close
      or (open == end and close == open + 3)
    if mask.get(close) != ')' or not is_subsection { return end }
    end = close + 1
  }
}

// Such as 3A, 3(1)(a) or 3(1)-4(2).
pub fn number_end(mask: [u8], at: Int) -> Int? {
  end = subsections_end(mask, try numerals.range_end(mask, at))
  next = mask.skip(end, "-")
  if next == end or not is_digit_at(mask, next) { return end }
  subsections_end(mask, try numerals.range_end(mask, next))
}

fn bracket_end(mask: [u8], at: Int) -> Int? {
  if mask.get(at) != '[' or not is_digit_at(mask, at + 1) { return none }
  close = mask.skip(at + 1, ascii_set("0123456789.-"))
  if mask.get(close) != ']' { return none }
  end = subsections_end(mask, close + 1)
  if mask.get(end) == '(' { none } else { end }  // That's a link.
}

// Returns where a pinpoint begins, after any "at".
pub fn skip_at(mask: [u8], start: Int) -> Int {
  if mask[start..].starts_with("at ") { mask.skip(start + "at".size, " ") } else { start }
}

// Returns where the number begins, if there's a label at `at`. A capital S is an initial.
fn after_label(mask: [u8], at: Int) -> Int? {
  end = mask.skip(at, letters)
  is_initial = mask.get(at) == 'S' and end <= at + 2
  is_label =
    not is_initial and unit_labels.legal.any(label => mask[at..end].equals_no_case_ascii(label))
  if not is_label { return none }
  mask.skip(if mask.get(end) == '.' { end + 1 } else { end }, " ")
}

// Returns where the pinpoint that begins at `start` ends, if one does.
pub fn end_of(mask: [u8], start: Int) -> Int? {
  at = skip_at(mask, start)
  number = after_label(mask, at) else at
  if mask.get(number) == '[' and not is_year_at(mask, number + 1) {
    end = try bracket_end(mask, number)
    return bracket_end(mask, mask.skip(end, ascii_set("- "))) else end
  }

  if number == at { return none }
  if is_digit_at(mask, number) {
    is_pence = mask[mask.skip(number, digits)..].starts_with("d.")  // As in "12 s. 6d."
    return if is_pence { none } else { number_end(mask, number) }
  }

  // Such as "art. IV".
  if mask[number - 1] != ' ' or mask[at] == 's' { return none }
  subsections_end(mask, try numerals.roman_end(mask, number, "IVXL"))
}

pub fn is_bracketed(mask: [u8], start: Int) -> Bool { mask.get(skip_at(mask, start)) == '[' }

// Whether there's a pinpoint here that can't be part of a title, as "Modern Art 12" could.
pub fn is_plain(mask: [u8], start: Int) -> Bool {
  if end_of(mask, start) is none { return false }
  at = skip_at(mask, start)
  number = after_label(mask, at) else return true
  mask[at] is 'a'..='z' and mask.get(number) is some('0'..='9' | '[')
}

const linking_words: List<Text> = [
  "also", "and", "at", "but", "by", "cf", "compare", "for", "from", "in", "of", "on", "or", "see",
  "to", "under", "with",
]

// A pinpoint needs no comma after its source. But in "He relies on s 3" it's part of a sentence.
pub fn follows_source(mask: [u8], start: Int) -> Bool {
  if mask.get(start - 1) is not some(' ' | '(') or not is_plain(mask, start) { return false }
  before = mask[..start].trim_end_chars(ascii_set(" ("))
  if not is_word_byte(before.last()) { return not before.is_empty() }
  word = before.cut_last(' ').1 else before
  not linking_words.any(linking => word.equals_no_case_ascii(linking))
    and (is_bracketed(mask, start) or word[0] is not 'a'..='z')
}
