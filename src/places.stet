// Finds the volume, date and page in a citation, such as "vol. 2, pp. 4-5". It reads masks
// (masks.stet), and leaves the parts of a place to volumes.stet, dates.stet and page_lists.stet.
import ./dates { Date, is_year_at }
import ./linked_text
import ./numerals { labeled_end, roman_end }
import ./page_lists { KnownTails, can_end_page, is_in_sentence, next_item, pages_end }
import ./pinpoints
import ./scanning { digits, is_digit_at, is_mark, is_word_byte, word_bytes }
import ./unit_labels
import ./volumes

// Punctuation that sets off the parts of a place.
pub type Marks = Text where it.bytes.all(byte => is_mark(byte))

// The volume is at `start..volume_end` and the page at `page_start..page_end`. Either may be empty.
// A chapter, a figure or a section counts as a page.
pub data Span {
  start: Int,
  volume_end: Int,
  page_start: Int,
  page_end: Int,
  date: Date? = none,
  before_page: Marks = ", ",  // What to write between a volume or a date and its page.
}

pub fn Span.end(self) -> Int { max(@page_end, @date?.end else 0) }

// Reads the "n. 3" of "Ibid., n. 3".
pub fn read_note_at(mask: [u8], start: Int) -> Span? {
  page_end = try page_lists.notes_end(mask, start)
  if not can_end_page(mask, page_end) { return none }
  Span { start, volume_end: start, page_start: start, page_end }
}

// Such as "4 May 1850, p. 3" or "vol. 2, 4 May 1850".
fn read_dated(mask: [u8], start: Int, may_lack_year: Bool, edit known: KnownTails) -> Span? {
  volume = labeled_end(mask, start, unit_labels.volumes) else roman_end(mask, start, "IVXLCivxlc")
  date = try dates.read_at(mask, volume.map(end => mask.skip(end, volumes.separators)) else start)
  if not date.has_day or (not date.has_year and not may_lack_year) { return none }
  span = Span {
    start,
    volume_end: volume else start,
    page_start: date.end,
    page_end: date.end,
    date,
  }

  has_colon = mask.get(date.end) == ':'
  page_start = mask.skip(date.end, ascii_set(",: "))
  if not is_year_at(mask, page_start)
      and pages_end(mask, page_start, edit known) is some(page_end) {
    return Span { ..span, page_start, page_end, before_page: if has_colon { ": " } else { ", " } }
  }

  // In "vol. 2. May 4, 1850 was a Saturday", the date begins a sentence.
  if volume is none or can_end_page(mask, date.end) { span } else { none }
}

pub fn ends_citation(mask: [u8], end: Int) -> Bool {
  next = mask[end..].trim_start().first()
  next is none | some('.' | ';' | ')' | '*' | '_' | '<') or linked_text.is_edge(next)
}

fn read_span(mask: [u8], start: Int, may_lack_year: Bool, edit known: KnownTails) -> Span? {
  if read_dated(mask, start, may_lack_year, edit known) is some(dated) { return dated }
  span = try volumes.read_with_page(mask, start, edit known)

  // The date may come last, as in "p. 3, 4 May 1850". But "3, 4 May 1850" is two days.
  if mask.get(span.page_end) == ','
      and not (is_digit_at(mask, start) and is_digit_at(mask, span.page_start))
      and dates.read_at(mask, next_item(mask, span.page_end)) is some(date)
      and date.is_full()
      and ends_citation(mask, date.end) {
    return Span { ..span, date }
  }

  span
}

// Reads a volume, a date, a page or several of them, starting exactly at `start`.
pub fn read_at(mask: [u8], start: Int, may_lack_year: Bool = false) -> Span? {
  var known = KnownTails()
  read_span(mask, start, may_lack_year, edit known)
}

// Whether its label, its volume's period or what comes after it shows that this is a place in a
// source.
pub fn Span.is_complete(self, mask: [u8]) -> Bool {
  if @date?.end == @end() { return ends_citation(mask, @end()) }
  labeled_end(mask, @page_start, unit_labels.pages) is not none
    or (pinpoints.is_plain(mask, @page_start) and not is_in_sentence(mask, @page_end))
    or @before_page.starts_with(".")
    or can_end_page(mask, @page_end)
}

// Anywhere will do for "p. 4", and almost anywhere for "s 3". Anything else has to be set off from
// the source.
fn can_start_place(mask: [u8], at: Int) -> Bool {
  if mask[at] == ' ' or is_word_byte(mask.get(at - 1)) { return false }
  before = mask[..at].trim_end()
  if before.size < at and linked_text.ends_with_reference(before) { return true }
  if is_year_at(mask, at) { return false }
  if mask.get(at - 1) is none | some(' ' | '(')
      and labeled_end(mask, at, unit_labels.pages) is not none {
    return true
  }

  if pinpoints.follows_source(mask, at) { return true }

  match before.last() {
    some(',') => before.size < at
    some('.') => before.size < at and labeled_end(mask, at, unit_labels.others) is not none
    some(')') => before.size < at and is_year_at(mask, before.size - 5)
    some(':') => before.ends_with("):") or is_year_at(mask, before.size - 5)
    else => false
  }
}

// Returns the first place that begins in `from..to`. None begins with a date, since those are
// common in remarks too.
pub fn find(mask: [u8], from: Int, to: Int) -> Span? {
  var known = KnownTails()
  for at in from..to {
    if not can_start_place(mask, at) or dates.read_at(mask, at) is not none { continue }
    if read_span(mask, at, false, edit known) is some(span) and span.is_complete(mask) {
      return span
    }
  }

  none
}

// Whether something here begins as a page does, as in "Smith, 45 on wages" or "Smith, 45 (1973)".
pub fn may_have_page(mask: [u8]) -> Bool {
  for at in 0..mask.size {
    if not can_start_place(mask, at) or dates.read_at(mask, at) is not none { continue }
    is_number = is_digit_at(mask, at) and mask.skip(at, digits) == mask.skip(at, word_bytes)
    if is_number
        or labeled_end(mask, at, unit_labels.others) is not none
        or pinpoints.end_of(mask, at) is not none {
      return true
    }
  }

  false
}

// Whether it has a page, which ends the mask.
pub fn Span.is_last_page(self, mask: [u8]) -> Bool {
  @page_start < @page_end and (@page_end == mask.size or mask[@page_end - 1..] == "f.".bytes)
}

// Whether a page comes last. One such as "page 45" needn't be set off from the words before it.
pub fn ends_with_page(mask: [u8]) -> Bool {
  var known = KnownTails()
  for at in 0..mask.size {
    if is_word_byte(mask.get(at - 1)) or dates.read_at(mask, at) is not none { continue }
    if (can_start_place(mask, at) or labeled_end(mask, at, unit_labels.page_words) is not none)
        and read_span(mask, at, false, edit known) is some(span)
        and span.is_last_page(mask) {
      return true
    }
  }

  false
}
