// A note's mask is a copy that's easier to search. It has the same length, so a position in one is
// a position in the other. Titles, quotations and code are filled with T, so that the punctuation
// in them isn't taken for the note's own. Those in italics begin with U, as if underlined. Every
// kind of space is a space, and every dash a hyphen. Whatever signal is in italics of its own is a
// plain "see" (signals.stet).
import ./scanning { is_word_byte }
import ./shorthand
import ./signals

const stand_ins: List<(Text, Text)> = [
  ("\n", " "),
  ("\r", " "),
  ("\t", " "),
  ("\u{a0}", "  "),
  ("\u{2009}", "   "),
  ("\u{202f}", "   "),
  ("&nbsp;", "      "),
  ("\u{2010}", "---"),
  ("\u{2011}", "---"),
  ("−", "---"),
  ("–", "---"),
  ("—", "---"),
]

pub data Pair { open: Text, close: Text }

pub const emphases: List<Pair> = [
  Pair { open: "***", close: "***" },
  Pair { open: "**", close: "**" },
  Pair { open: "__", close: "__" },
  Pair { open: "*", close: "*" },
  Pair { open: "_", close: "_" },
  Pair { open: "<i>", close: "</i>" },
  Pair { open: "<em>", close: "</em>" },
]

pub const tags: List<Text> = ["<i>", "</i>", "<em>", "</em>"]

const quotes: List<Pair> = [
  Pair { open: "\"", close: "\"" },
  Pair { open: "'", close: "'" },
  Pair { open: "“", close: "”" },
  Pair { open: "‘", close: "’" },
  Pair { open: "«", close: "»" },
  Pair { open: "`", close: "`" },
]

// Returns where the pair that opens at `start` closes. It can't close before a letter, since that's
// an apostrophe. `unclosed` has the marks that nothing further on closes, to save looking again.
fn find_close(mask: [u8], start: Int, pair: Pair, edit unclosed: List<Text>) -> Int? {
  if not mask[start..].starts_with(pair.open) or mask.get(start + pair.open.size) == ' ' {
    return none
  }

  if unclosed.has(pair.open) { return none }
  var at = start + pair.open.size + 1
  while at < mask.size {
    if mask[at..].starts_with(pair.close) and not is_word_byte(mask.get(at + pair.close.size)) {
      return at
    }

    at += 1
  }

  unclosed.push(pair.open)
  none
}

// A quotation, or words in italics, whose closing mark is at `close..end`.
pub data Enclosed { close: Int, end: Int, is_title: Bool = true }

pub inline fn enclosed_at(mask: [u8], start: Int, edit unclosed: List<Text>) -> Enclosed? {
  may_open = mask.get(start - 1) is none | some(' ' | '(' | '[' | '-')
  if not may_open or is_word_byte(mask[start]) { return none }
  for pair in quotes {
    if find_close(mask, start, pair, edit unclosed) is some(close) {
      return Enclosed { close, end: close + pair.close.size }
    }
  }

  for pair in emphases {
    close = find_close(mask, start, pair, edit unclosed) else continue

    // Shorthand is often in italics, and isn't a title.
    words = mask[start + pair.open.size..close].lower_ascii()
    is_shorthand = words.contains("ibid")
      or (signals.after(words) else words).starts_with("ib.")
      or shorthand.is_latin_at(words, 0)
      or words == "ib".bytes
      or words == "id".bytes
    return Enclosed { close, end: close + pair.close.size, is_title: not is_shorthand }
  }

  none
}

// Makes every kind of space a space, and every dash a hyphen.
pub fn with_stand_ins(take mask: List<u8>) -> List<u8> {
  is_ascii = mask.is_ascii()
  for (original, stand_in) in stand_ins {
    if is_ascii and not original.is_ascii() { continue }
    if mask.contains(original) { mask = mask.replace(original, stand_in) }
  }

  mask
}

// Makes every kind of space a single space, and leaves the dashes as they are.
pub fn with_plain_spaces(text: Str) -> Text {
  var plain: Text = text
  for (original, stand_in) in stand_ins {
    if stand_in[0] == ' ' and plain.bytes.has(original[0]) { plain = plain.replace(original, " ") }
  }

  plain
}

pub fn mask_of(text: Str) -> List<u8> {
  var mask = with_stand_ins(copy text.bytes), at = 0, unclosed = List<Text>()
  while at < mask.size {
    some(Enclosed { close, end, is_title: true }) = enclosed_at(mask, at, edit unclosed) else {
      at += 1
      continue
    }

    last = mask[close - 1]
    is_italic = emphases.any(pair => mask[at..].starts_with(pair.open))
    if is_italic and signals.mask_as_see(edit mask, at) is some(signal_end) {
      at = signal_end
      continue
    }

    for index in at..end { mask[index] = 'T' }
    if is_italic { mask[at] = 'U' }

    // In “Title,” 45 the comma is the note's own, though it's inside the quotes.
    if last is ',' | '.' { mask[end - 1] = last }
    at = end
  }

  mask
}

// Returns where the paragraph that has `start` ends, which is before its last line's ending. A mask
// doesn't show that.
pub fn paragraph_end(note: Str, start: Int) -> Int {
  var at = start
  while note.bytes[at..].find('\n') is some(offset) {
    next = note.bytes.skip(at + offset + 1, ascii_set(" \t\r"))
    if note.get(next) == '\n' { return at + offset }
    at = next
  }

  note.size
}

// Whether the last of this pair's marks may be one that opens it.
pub fn leaves_open(mask: [u8], pair: Pair) -> Bool {
  for at in reverse 0..mask.size {
    if mask[at..].starts_with(pair.open) { return true }
    if mask[at..].starts_with(pair.close) { return false }
  }

  false
}

pub fn without_emphases(text: Str) -> Text {
  var plain: Text = text
  for pair in emphases { plain = plain.replace(pair.open, "").replace(pair.close, "") }
  plain
}

const quotation_marks: List<Text> = ["\"", "“", "”", "„", "‘", "«", "»"]

// Bold isn't italics, and a ' is an apostrophe unless it's one of a pair.
pub fn has_italics_or_quotes(text: Str) -> Bool {
  if quotation_marks.any(mark => text.contains(mark)) { return true }
  mask = mask_of(text)
  for at, byte in text.bytes {
    if mask[at] == 'T' and byte == '\'' and mask.get(at - 1) is not some('T' | 'U') { return true }
    if mask[at] != 'U' or byte == 'U' { continue }
    is_bold = byte != '<' and text.bytes[at..].find_where(other => other != byte) == 2
    if not is_bold { return true }
  }

  false
}
