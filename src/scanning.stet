// Small helpers on characters and words, which every reader of a note shares. They work on a text
// or on its mask (masks.stet).
import unicode

pub const digits = ascii_set("0123456789")
pub const letters = ascii_set_where(c => c is 'a'..='z' | 'A'..='Z')
pub const word_bytes = ascii_set_where(c => c is 'a'..='z' | 'A'..='Z' | '0'..='9')

pub fn is_word_byte(byte: u8?) -> Bool { byte is some(b) and (b.is_letter() or b.is_digit()) }

pub fn is_digit_at(mask: [u8], at: Int) -> Bool { mask.get(at) is some('0'..='9') }

pub fn has_digit(words: [u8]) -> Bool { words.find_in(digits) is not none }

pub fn has_capital(words: [u8]) -> Bool {
  words.utf8_lossy().char_list().any(char => unicode.is_upper(char))
}

// A letter in any alphabet, an accent on one, or a digit.
pub fn is_word_char_at(mask: [u8], at: Int) -> Bool {
  (char, _) = mask.decode_char(at) else return false
  unicode.is_letter(char) or char.is_digit() or char is '\u{300}'..='\u{36f}'
}

pub fn is_word_char_before(mask: [u8], at: Int) -> Bool {
  mask[..at].find_last_where(byte => byte is not 0x80..=0xbf) is some(last)
    and is_word_char_at(mask, last)
}

// It doesn't if it's inside a name, a web address, a marker or a key such as [@ibid].
pub fn starts_word(mask: [u8], at: Int) -> Bool {
  before = mask[..at]
  last = before.last() else return true
  not is_word_char_before(mask, at)
    and last is not '/' | '=' | '#' | '@' | '^'
    and not (last == '-' and is_word_byte(mask.get(at - 2)))
    and not before.ends_with("www.")
}

// Returns the first of these that's at `at`, in any case. None of them may be empty.
pub fn prefix_at(mask: [u8], at: Int, prefixes: [Text]) -> read Text? {
  // Nearly every one is ruled out by its first letter, which is quicker to tell.
  first = (try mask.get(at)).lower_ascii()
  prefixes.first_where(prefix => {
    prefix[0].lower_ascii() == first and mask[at..].starts_with_no_case_ascii(prefix)
  })
}

const between_words = ascii_set(" .,")

// Returns where these words end if they're at `start`, in any case and however they're punctuated.
pub fn phrase_end(mask: [u8], start: Int, phrase: Str) -> Int? {
  // Nearly every search ends here.
  if mask.get(start)?.lower_ascii() != phrase[0].lower_ascii() { return none }

  var at = start
  for word in phrase.words() {
    if at > start { at = mask.skip(at, between_words) }
    if not mask[at..].starts_with_no_case_ascii(word) { return none }
    at += word.size
    if is_word_byte(mask.get(at)) { return none }
  }

  at
}

// The punctuation that sets off the parts of a citation.
pub fn is_mark(byte: u8) -> Bool { byte is '.' | ',' | ':' or byte.is_space() }

// The text without its spaces, full stops, commas and colons.
pub spec fn bare(text: [u8]) -> [u8] { text.filter(byte => not is_mark(byte)) }

pub fn one_line(text: Str) -> Text {
  claim bare(result) == bare(text)

  proof words_keep_all(text)
  text.words().list().join(" ")
}

proof fn words_keep_all(text: [u8]) {
  decreases text.size
  claim text.word_list().flat_map(word => bare(word)) == bare(text)

  start = text.word_start(0)
  prove bare(text[..start]) == []
  if start < text.size {
    end = text.word_end(start + 1)
    words_keep_all(text[end..])
  }
}
