// Tells italics that hold only a signal, as in "*But see* Smith", from a title. It reads a mask
// (masks.stet) that has only been filled in as far as those italics.
import ./masks
import ./scanning { is_word_byte, letters, phrase_end }

// A signal is one of these, perhaps with one word before it and qualifiers after it.
const heads: List<Text> = [
  "see", "cf", "e g", "eg", "compare", "accord", "contra", "quoted in", "cited in", "quoting",
  "citing",
]

const first_words: List<Text> = heads + ["but", "also"]
const qualifiers: List<Text> = ["also", "generally", "e g", "eg"]

const punctuation = ascii_set(".,:")

// Returns where any marks of italics at `start` end.
fn marks_end(mask: [u8], start: Int) -> Int {
  at = mask.skip(start, ascii_set("*_"))
  at + (masks.tags.first_where(tag => mask[at..].starts_with(tag))?.size else 0)
}

// A signal, with its punctuation, ends at `end`. `pause` is any full stop or comma after its last
// word, unless that's an abbreviation.
data SignalEnd { end: Int, pause: u8? }

// Reads the signal that begins at `start`, which can't end inside italics.
fn read_at(mask: [u8], start: Int) -> SignalEnd? {
  var at = start, is_italic = false, has_head = false, found: SignalEnd? = none
  loop {
    word_start = marks_end(mask, at)
    if word_start > at { is_italic = true }

    // The name in "*See* E. G. Smith" isn't a qualifier.
    if has_head and not is_italic and mask.get(at) is not some('a'..='z') { return found }
    words = if has_head {
      qualifiers[..]
    } else if at == start {
      first_words[..]
    } else {
      heads[..]
    }

    word =
      words.first_where(word => phrase_end(mask, word_start, word) is not none) else return found
    word_end = try phrase_end(mask, word_start, word)
    has_head = has_head or heads.has(word)

    close = mask.skip(word_end, punctuation)
    if marks_end(mask, close) > close { is_italic = false }
    end = mask.skip(marks_end(mask, close), punctuation)
    if mask.get(end) != ' ' { return found }
    if has_head and not is_italic {
      pause = mask[word_end..end].first_where(byte => byte is '.' | ',')
      found = SignalEnd { end, pause: if word is "cf" | "e g" | "eg" { none } else { pause } }
    }

    at = mask.skip(end, " ")
  }
}

const likely_titles: List<Text> = ["Compare", "Accord", "Contra"]

// As in "Smith, *Compare* 12", "*Accord* (London, 1990)" or "*See*, 45", but not "*See*, Smith".
fn may_be_title(mask: [u8], start: Int, ending: SignalEnd) -> Bool {
  words = mask[marks_end(mask, start)..]
  last = mask[..start].trim_end().last()
  follows_name = words[0] is 'A'..='Z' and (last == ',' or is_word_byte(last))
  next = mask[ending.end..].trim_start().first()
  if likely_titles.any(title => words.starts_with(title)) {
    return follows_name or next == '(' or ending.pause is not none
  }

  ending.pause == '.'
    or (ending.pause == ',' and (follows_name or next is some('0'..='9' | 'a'..='z')))
}

// Returns where a signal begins and ends, if the italics that open at `open` hold nothing else.
pub fn in_italics_at(mask: [u8], open: Int) -> (Int, Int)? {
  // In "See *also*", it began before them.
  lead = mask[..open].trim_end_chars(ascii_set(" ,"))
  last_word = lead.trim_end_chars(letters).size
  start = if lead[last_word..].equals_no_case_ascii("see") { last_word } else { open }
  ending = try read_at(mask, start)
  if ending.end <= open or may_be_title(mask, start, ending) { none } else { (start, ending.end) }
}
