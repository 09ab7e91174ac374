// A signal is the words that introduce a citation, such as "see also" or "cf.". Which words count
// depends on where they stand, and on what a mistake there would cost, so there's a list for each
// setting. They're all here.
//
// Italics usually mean a title, which a mask (masks.stet) hides, so a signal in them needs care:
// - In italics of its own, it's masked as a plain "see" by `mask_as_see`. So it's left out of
//   the source that follows it, as a plain one is.
// - In italics that it shares, as in "*See also supra* note 1", it has to stay hidden, or a source
//   would be cut off inside them. And the marks of "*See ibid.;*" part punctuation from the next
//   word. So warnings go by a second reading of the text, from the `with_plain_` functions.
import ./masks
import ./references
import ./scanning { has_capital, is_word_byte, letters, one_line, phrase_end, prefix_at }
import ./shorthand

// These can be a whole signal. They're matched in any case and with any punctuation, so "e g" is
// "e.g." too.
const main_words: List<Text> = ["see", "cf", "e g", "eg", "compare", "accord", "contra"]

// So can these, which bring in a source at second hand.
const second_hand: List<Text> = ["quoted in", "cited in", "quoting", "citing"]

// These come before a main word, as in "but see", and after one, as in "see also".
const openers: List<Text> = ["but", "also"]
const qualifiers: List<Text> = ["also", "generally", "e g", "eg"]

// In plain type, a signal begins a source wherever it stands. So only these exact spellings count,
// and not "accord", "contra" or a lone "e.g.", which may be words of a sentence or a title. Where
// one begins another, the longer comes first.
const plain_signals: List<Text> = [
  "see also ", "see generally ", "see, e.g., ", "see e.g. ", "but see ", "see ", "cf. ", "cf ",
  "compare ",
] + second_hand.map(words => "{words} ")

// In italics of its own, as in "*But see* Smith", any whole signal counts. But it has to be told
// from a title, so it has just one head, with at most one opener before it and qualifiers after it.
const heads: List<Text> = main_words + second_hand
const first_words: List<Text> = heads + openers

// In the italics of its shorthand, as in "*See id.*", the shorthand shows that it's no title. So
// these may come in any order. They leave out those at second hand, so "*citing id.*" is a title.
const before_shorthand: List<Text> = Set.of(main_words + openers + qualifiers).keys()

// Before words such as "note 3", these point to one of the writer's own notes. Those that only
// bring a warning are matched with any punctuation, and include two directions.
pub const warning_pointers: List<Text> = ["see", "see also", "cf", "above", "below"]

// With --references, these have the number rewritten. So they're just the ones that README.md
// promises, and "cf." needs its full stop. Directions are read by references.stet, to be swapped.
pub const reference_pointers: List<Text> = ["see", "see also", "cf.", "text to"]

spec fn is_signal_at(mask: [u8], at: Int) -> Bool {
  0 <= at < mask.size
    and not is_word_byte(mask.get(at - 1))
    and any word in plain_signals { mask[at..].starts_with_no_case_ascii(word) }
}

pub spec fn has_signal(mask: [u8]) -> Bool {
  any at in 0..mask.size { is_signal_at(mask, at) }
}

// Returns where the first plain signal begins and ends.
pub fn find(mask: [u8]) -> (Int, Int)? {
  claim (result is not none) == has_signal(mask)

  for at in 0..mask.size {
    if is_word_byte(mask.get(at - 1)) { continue }
    if prefix_at(mask, at, plain_signals) is some(signal) {
      // A wide space is several in a mask, and the source begins after all of them.
      return (at, mask.skip(at + signal.size, " "))
    }
  }

  none
}

// Whether the last words are a plain signal, such as "see also", however they're spaced.
pub fn comes_last(mask: [u8]) -> Bool {
  line = "{one_line(mask.lower_ascii().utf8_lossy())} "
  plain_signals.any(signal => {
    line.ends_with(signal) and not is_word_byte(line.get(line.size - signal.size - 1))
  })
}

const punctuation = ascii_set(".,:")

// Returns where any marks of italics at `start` end.
fn marks_end(mask: [u8], start: Int) -> Int {
  at = mask.skip(start, ascii_set("*_"))
  at + (masks.tags.first_where(tag => mask[at..].starts_with(tag))?.size else 0)
}

// A signal, with its punctuation, ends at `end`. `pause` is any full stop or comma after its last
// word, unless that's an abbreviation.
data SignalEnd { end: Int, pause: u8? }

// Reads the signal that begins at `start`, which can't end inside italics.
fn read_italic(mask: [u8], start: Int) -> SignalEnd? {
  var at = start, is_italic = false, has_head = false, found: SignalEnd? = none
  loop {
    word_start = marks_end(mask, at)
    if word_start > at { is_italic = true }

    // The name in "*See* E. G. Smith" isn't a qualifier.
    if has_head and not is_italic and mask.get(at) is not some('a'..='z') { return found }
    words = if has_head {
      qualifiers[..]
    } else if at == start {
      first_words[..]
    } else {
      heads[..]
    }

    word =
      words.first_where(word => phrase_end(mask, word_start, word) is not none) else return found
    word_end = try phrase_end(mask, word_start, word)
    has_head = has_head or heads.has(word)

    close = mask.skip(word_end, punctuation)
    if marks_end(mask, close) > close { is_italic = false }
    end = mask.skip(marks_end(mask, close), punctuation)
    if mask.get(end) != ' ' { return found }
    if has_head and not is_italic {
      pause = mask[word_end..end].first_where(byte => byte is '.' | ',')
      found = SignalEnd { end, pause: if word is "cf" | "e g" | "eg" { none } else { pause } }
    }

    at = mask.skip(end, " ")
  }
}

const likely_titles: List<Text> = ["Compare", "Accord", "Contra"]

// As in "Smith, *Compare* 12", "*Accord* (London, 1990)" or "*See*, 45", but not "*See*, Smith".
fn may_be_title(mask: [u8], start: Int, ending: SignalEnd) -> Bool {
  words = mask[marks_end(mask, start)..]
  last = mask[..start].trim_end().last()
  follows_name = words[0] is 'A'..='Z' and (last == ',' or is_word_byte(last))
  next = mask[ending.end..].trim_start().first()
  if likely_titles.any(title => words.starts_with(title)) {
    return follows_name or next == '(' or ending.pause is not none
  }

  ending.pause == '.'
    or (ending.pause == ',' and (follows_name or next is some('0'..='9' | 'a'..='z')))
}

// It keeps any capital, and is padded with spaces.
fn write_see(edit signal: [u8]) {
  word = if has_capital(signal) { "See" } else { "see" }
  signal.fill(' ')
  for at, byte in word.bytes { signal[at] = byte }
}

// If the italics that open at `open` hold only a signal, puts "see" in its place, and returns where
// it ends. The mask has only been filled in as far as those italics.
pub fn mask_as_see(edit mask: [u8], open: Int) -> Int? {
  // In "See *also*", it began before them.
  lead = mask[..open].trim_end_chars(ascii_set(" ,"))
  last_word = lead.trim_end_chars(letters).size
  start = if lead[last_word..].equals_no_case_ascii("see") { last_word } else { open }
  ending = try read_italic(mask, start)
  if ending.end <= open or may_be_title(mask, start, ending) { return none }
  write_see(edit mask[start..ending.end])
  ending.end
}

const around_signals = ascii_set(" .,:(*_")

// Returns what follows the signal that these words begin with, or none if they don't.
pub fn after(words: [u8]) -> [u8]? {
  start = words.skip(0, around_signals)
  var at = start
  while before_shorthand.filter_map(word => phrase_end(words, at, word)).first() is some(end) {
    at = words.skip(end, around_signals)
  }

  if at == start { none } else { words[at..] }
}

// Returns the text without the italics that begin with a signal, if `is_chosen` accepts the rest of
// their words. It's none if there are no such italics.
fn without_italics(text: Str, is_chosen: fn([u8]) -> Bool) -> Text? {
  if text.find_in(ascii_set("*_<")) is none { return none }
  spaced = masks.with_stand_ins(copy text.bytes)
  var plain = "", done = 0, title_end = 0, unclosed = List<Text>()
  for at in 0..spaced.size {
    if at < max(done, title_end) { continue }
    masks.Enclosed { end, is_title, .. } =
      masks.enclosed_at(spaced, at, edit unclosed) else continue
    if is_title { title_end = end }
    pair = masks.emphases.first_where(pair => spaced[at..end].starts_with(pair.open)) else continue
    rest = after(spaced[at + pair.open.size..end]) else continue
    if not is_chosen(masks.without_emphases(rest.utf8_lossy())) { continue }
    plain.add(text[done..at] + masks.without_emphases(text[at..end]))
    done = end
  }

  if done == 0 { none } else { plain + text[done..] }
}

// To judge what a note cites, this takes the italics off "*See id.*" or "*See ibid.;*".
pub fn with_plain_shorthand(text: Str) -> Text? { without_italics(text, shorthand.begins) }

// To warn of "*See* note 3", this takes them off a signal alone too, even one that may be a title.
pub fn with_plain_pointers(text: Str) -> Text? {
  without_italics(text, rest => rest.is_empty() or shorthand.begins(rest))
}

// To find the page before a reference, this takes them off "*See supra* 45" or "*See id. at 45*",
// where it would seem to be after a title or inside one.
pub fn with_plain_pages(text: Str) -> Text? { without_italics(text, references.may_lead_to_page) }
