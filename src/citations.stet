// Reads what a note cites. A note is free text, so this goes by the usual conventions, and leans
// toward "more than one source" and toward keeping words as part of the source.
import ./masks { is_word_byte }
import ./places

// An empty volume or page is one that wasn't given. `before_page` is the punctuation between them.
pub data Citation { source: Text, volume: Text = "", page: Text = "", before_page: Text = ", " }

pub fn Citation.leads_to_same(self, other: Citation) -> Bool {
  @source == other.source and @volume == other.volume and @page == other.page
}

// Words that introduce a source. Where one begins another, the longer comes first.
const signals: List<Text> = [
  "see also ", "see generally ", "see, e.g., ", "see e.g. ", "but see ", "see ", "cf. ", "cf ",
  "compare ", "quoted in ", "cited in ", "quoting ", "citing ",
]

const abbreviations: List<Text> = ["al", "ed", "eds", "edn", "cit", "jr", "sr", "inc", "co", "ltd"]
const closers: List<Text> = ["", "”", "’", "\"", "'", "*", "_"]

pub fn one_line(text: Str) -> Text { text.words().list().join(" ") }

// Returns the quotation mark, if any, that comes after `text`'s final `mark`. It's none if `text`
// doesn't end with that mark.
fn closer_after(text: Str, mark: Str) -> Str? {
  for closer in closers {
    if text.ends_with("{mark}{closer}") { return closer }
  }

  none
}

pub fn ends_sentence(text: Str) -> Bool { closer_after(text, ".") is not none }

pub fn Citation.text(self) -> Text {
  place = if @volume.is_empty() or @page.is_empty() {
    "{@volume}{@page}"
  } else if @volume.strip_suffix(":") is some(number) {
    if @page[0].is_digit() { "{number}:{@page}" } else { "vol. {number}, {@page}" }
  } else {
    // "ii.345" has no space, but "ii. p. 345" needs one.
    "{@volume}{if @page[0].is_digit() { @before_page } else { "{@before_page.trim_end()} " }}{@page}"
  }

  if place.is_empty() { return @source }
  if @source.ends_with(":") or closer_after(@source, ",") is not none { return "{@source} {place}" }
  if closer_after(@source, ".") is some(closer) and not closer.is_empty() {
    return "{@source.trim_suffix(".{closer}")},{closer} {place}"
  }

  "{@source}, {place}"
}

// Returns where the first signal begins and ends.
fn find_signal(mask: [u8]) -> (Int, Int)? {
  for at in 0..mask.size {
    if is_word_byte(mask.get(at - 1)) { continue }
    if signals.first_where(word => mask[at..].starts_with_no_case_ascii(word)) is some(signal) {
      return (at, at + signal.size)
    }
  }

  none
}

fn has_before_capital(mask: [u8], mark: Str) -> Bool {
  mask.split_bytes(mark)[1..].any(after => after.trim_start().first() is some('A'..='Z'))
}

fn has_year_before(mask: [u8], marks: Str) -> Bool {
  for at, byte in mask {
    if marks.has(byte) and places.is_year_at(mask, at - 4) { return true }
  }

  false
}

// Whether the words that lead up to a citation seem to name a source of their own.
pub fn lead_cites(mask: [u8]) -> Bool {
  has_before_capital(mask, ", ") or has_year_before(mask, ");.")
}

// Whether they go straight on to another volume, as in "ii. 345; iii. 12".
fn adds_volume(mask: [u8]) -> Bool {
  at = mask.skip(0, ascii_set(",; "))
  start = if mask[at..].starts_with("and ") { at + "and ".size } else { at }
  places.read_at(mask, start) is some(span) and span.volume_end > start and span.is_complete(mask)
}

// Whether the words that come after a citation seem to name another source or page.
pub fn remarks_cite(mask: [u8]) -> Bool {
  joined = mask.trim_start_chars(ascii_set(", "))
  places.find(mask, 0, mask.size) is not none
    or adds_volume(mask)
    or find_signal(mask) is not none
    or has_before_capital(mask, "; ")
    or has_year_before(mask, ")")
    or (joined.starts_with("and ") and joined.get("and ".size) is some('A'..='Z'))
}

// A semicolon in parentheses, as in "(1859; repr., 1990)", doesn't start another source.
fn is_list(mask: [u8]) -> Bool {
  var depth = 0
  for at, byte in mask {
    if byte == '(' { depth += 1 } else if byte == ')' { depth -= 1 }
    if byte == ';' and depth <= 0 and mask.get(at + 1) == ' ' { return true }
  }

  false
}

// As in What We See Now, or Learning to see clearly.
fn may_be_in_title(mask: [u8], signal: Int, after: Int) -> Bool {
  reads_as_signal = mask[signal] is 'a'..='z' and mask.get(after) is some('A'..='Z')
  is_word_byte(mask[..signal].trim_end().last()) and not reads_as_signal
}

fn without_full_stop(source: Str) -> Str {
  shorter = source.strip_suffix(".") else return source
  word = (shorter.cut_last(' ').1 else shorter).lower_ascii()
  is_initials = word.bytes.last() is some('a'..='z') and word.get(word.size - 2) is none | some('.')
  if is_initials or abbreviations.has(word) { source } else { shorter }
}

// Takes the words before a place, and drops the punctuation that led up to it.
fn tidy_source(words: Str) -> Text {
  line = one_line(words)
  source = line.trim_end_chars(ascii_set(" ,("))
  if source.count("(") > source.count(")") { return "{source.trim_suffix(":")})" }
  without_full_stop(source)
}

// Returns the source that a note cites, unless it has none or several.
pub fn single_source(note: Str) -> Citation? {
  mask = masks.mask_of(note)
  span = places.find(mask, 0, mask.size)
  end = span?.start else mask.size
  if span is some(place) and remarks_cite(mask[place.end..]) { return none }

  // In "For another view, see Smith", the source is what follows the signal.
  var start = 0
  if find_signal(mask[..end]) is some((signal, after)) {
    if lead_cites(mask[..signal]) or may_be_in_title(mask, signal, after) { return none }
    start = after
  }

  if is_list(mask[start..end]) or find_signal(mask[start..end]) is not none { return none }
  source = tidy_source(note[start..end])
  if source.is_empty() { return none }
  place = span else return Citation { source }
  Citation {
    source,
    volume: one_line(note[place.start..place.volume_end]),
    page: one_line(note[place.page_start..place.end]),
    before_page: place.before_page,
  }
}
