// Reads a place that an ibid. gives in words, such as "Preface", and tells it from a remark.
import ./linked_text
import ./numerals { labeled_end }
import ./places { Span }
import ./scanning { has_digit, is_digit_at, is_word_byte, word_bytes }
import ./unit_labels

const named_parts: List<Text> = ["introduction", "preface", "conclusion", "passim", "s.v."]
const remark_words: List<Text> = ["emphasis", "italics", "translation"]

pub fn has_remark_word(words: Str) -> Bool {
  lower = words.lower_ascii()
  remark_words.any(word => lower.contains(word))
}

// Whether these words have a digit, or a page such as that of "Preface, xii".
pub fn has_number(words: Str, mask: [u8]) -> Bool {
  has_digit(linked_text.with_references(words, _ => ""))
    or places.find(mask, 0, mask.size) is not none
}

// Such as "Smith's emphasis". But "Preface, my italics" and “Lost in Translation” begin with a
// place.
fn is_remark(words: Str, mask: [u8]) -> Bool {
  is_quoted = mask[0] == 'T' and words[0] != 'T'
  has_remark_word(words)
    and not has_number(words, mask)
    and not is_quoted
    and not named_parts.any(name => words.bytes.starts_with_no_case_ascii(name))
}

// A period doesn't end one if it ends an initial or comes before a number.
fn ends_clause(mask: [u8], at: Int) -> Bool {
  if linked_text.is_edge(mask[at]) { return true }
  if mask[at] != '.' { return mask[at] is ';' | '(' | ')' | '*' | '_' | '<' }
  is_initial = mask[at - 1].is_letter() and not is_word_byte(mask.get(at - 2))
  not is_initial and not is_digit_at(mask, mask.skip(at + 1, " "))
}

// After "Ibid.," a place may be in words, such as "Preface", "entry 14" or "Jones to Brown". They
// run to the end of the clause. A remark, such as "emphasis added" or "n. 3", isn't a place.
pub fn read_at(text: Str, mask: [u8], start: Int) -> Span? {
  first_word = mask.skip(start, word_bytes)
  is_numbered = first_word > start
    and is_digit_at(mask, mask.skip(first_word, ascii_set(". ")))
    and labeled_end(mask, start, unit_labels.notes) is none
  is_named = named_parts.any(name => mask[start..].starts_with(name))
  if not (is_numbered or is_named or mask.get(start) is some('A'..='Z')) { return none }

  var end = start + 1
  while end < mask.size {
    end = linked_text.reference_end(mask, end)
      else if ends_clause(mask, end) { break } else { end + 1 }
  }

  if end < text.size and text[end] != mask[end] { end += 1 }  // The period is inside a quote.
  if is_remark(text[start..end], mask[start..end]) { return none }
  Span { start, volume_end: start, page_start: start, page_end: mask[..end].trim_end().size }
}
