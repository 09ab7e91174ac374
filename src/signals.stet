// Tells italics that hold only a signal, as in "*But see* Smith", from a title. It reads a mask
// (masks.stet) that has only been filled in as far as those italics.
import ./masks { is_word_byte, letters, phrase_end }

// A signal is one of these, perhaps with "but" before it and qualifiers after it.
const heads: List<Text> = [
  "see", "cf", "e g", "eg", "compare", "accord", "contra", "quoted in", "cited in", "quoting",
  "citing",
]

const qualifiers: List<Text> = ["also", "generally", "e g", "eg"]

const punctuation = ascii_set(".,:")

// Returns where any marks of italics at `start` end.
fn marks_end(mask: [u8], start: Int) -> Int {
  at = mask.skip(start, ascii_set("*_"))
  at + (masks.tags.first_where(tag => mask[at..].starts_with(tag))?.size else 0)
}

// Returns where the signal that begins at `start` ends, with its punctuation. It can't end inside
// italics, or with a full stop or a comma that isn't an abbreviation's, since a title could.
fn end_of(mask: [u8], start: Int) -> Int? {
  var at = start, is_italic = false, has_head = false, found: Int? = none
  loop {
    word_start = marks_end(mask, at)
    if word_start > at { is_italic = true }

    // The name in "*See* E. G. Smith" isn't a qualifier.
    if has_head and not is_italic and mask.get(at) is not some('a'..='z') { return found }
    words = if has_head { qualifiers[..] } else { heads[..] }
    word = words.first_where(word => phrase_end(mask, word_start, word) is not none)
    if word is none and at > start { return found }
    word_end = try phrase_end(mask, word_start, word else "but")
    has_head = word is not none

    close = mask.skip(word_end, punctuation)
    if marks_end(mask, close) > close { is_italic = false }
    end = mask.skip(marks_end(mask, close), punctuation)
    if mask.get(end) != ' ' { return found }
    is_set_off = word is not some("cf" | "e g" | "eg")
      and mask[word_end..end].find_in(ascii_set(".,")) is not none
    if has_head and not is_italic and not is_set_off { found = end }
    at = mask.skip(end, " ")
  }
}

// As in "Smith, *Compare* 12" or "*Accord* (London, 1990)".
fn may_be_title(mask: [u8], start: Int, end: Int) -> Bool {
  at = marks_end(mask, start)
  last = mask[..start].trim_end().last()
  ["Compare", "Accord", "Contra"].any(word => mask[at..].starts_with(word))
    and (last == ',' or is_word_byte(last) or mask[end..].trim_start().starts_with("("))
}

// Returns where a signal begins and ends, if the italics that open at `open` hold nothing else.
pub fn in_italics_at(mask: [u8], open: Int) -> (Int, Int)? {
  // In "See *also*", it began before them.
  lead = mask[..open].trim_end_chars(ascii_set(" ,"))
  last_word = lead.trim_end_chars(letters).size
  start = if lead[last_word..].equals_no_case_ascii("see") { last_word } else { open }
  end = try end_of(mask, start)
  if end <= open or may_be_title(mask, start, end) { none } else { (start, end) }
}
