// Reads what a note cites. A note is free text, so this goes by the usual conventions, and leans
// toward "more than one source" and toward keeping words as part of the source.
import ./clues
import ./dates
import ./links
import ./masks
import ./numerals
import ./pinpoints
import ./places
import ./scanning { bare, is_mark, is_word_byte, one_line }
import ./sequels { Sequel }
import ./signals
import ./units { Unit }
import ./unread

// An empty volume, date or page is one that wasn't given.
pub data Citation {
  source: Text,
  volume: Text = "",
  date: Text = "",
  page: List<Unit> = [],
  // A date that an ibid. gave, and that may or may not replace the earlier one. Both are written.
  unsettled_date: Text = "",
  // Whatever puts its page in doubt: words after the place that go on with a number, or a year, a
  // volume or a unit that an ibid. leaves unclear. They're only compared, and never written.
  doubtful_words: Text = "",
  // The words after its full note's place that may be part of the source. They aren't written.
  sequel: Sequel? = none,
  // An ibid. replaced its page with words, such as "Preface", that may have been only a remark.
  may_lack_page: Bool = false,
  // Its note has a date, but not where an ibid. could replace it.
  has_date_elsewhere: Bool = false,
  // No page was read from its note, but its source has what may be one.
  may_hide_page: Bool = false,
  // These only say how it's punctuated.
  before_page: places.Marks = ", ",
  is_date_run_in: Bool = false,  // There's no comma, as in "Letter of 4 May 1850".
}

pub fn Citation.is_page_in_doubt(self) -> Bool { not @doubtful_words.is_empty() or @may_lack_page }

pub fn Citation.leads_to_same(self, other: Citation) -> Bool {
  @source == other.source
    and @sequel?.clauses == other.sequel?.clauses
    and @volume == other.volume
    and @date == other.date
    and @unsettled_date == other.unsettled_date
    and @page == other.page
    and @doubtful_words == other.doubtful_words
}

pub const abbreviations: List<Text> = [
  "al", "ed", "eds", "edn", "cit", "jr", "sr", "inc", "co", "ltd",
]

const closers: List<Text> = ["", "”", "’", "\"", "'", "*", "_"]

// Returns the quotation mark, if any, that comes after `text`'s final `mark`. It's none if `text`
// doesn't end with that mark.
fn closer_after(text: Str, mark: Str) -> Str? {
  for closer in closers {
    if text.ends_with("{mark}{closer}") { return closer }
  }

  none
}

pub fn ends_sentence(text: Str) -> Bool { closer_after(text, ".") is not none }

fn with_comma(first: Str, second: Str) -> Text {
  claim bare(result) == bare(first) + bare(second)

  if first.is_empty() or second.is_empty() { "{first}{second}" } else { "{first}, {second}" }
}

// A date in a title counts too, and that's hidden in the mask.
fn has_date(text: Str, mask: [u8]) -> Bool {
  not dates.find_all(mask, 0, mask.size).is_empty()
    or not dates.find_all(text, 0, text.size).is_empty()
}

// Whether spelling it out shows a date.
pub fn Citation.shows_date(self) -> Bool {
  not @date.is_empty()
    or not @unsettled_date.is_empty()
    or has_date(@source, masks.mask_of(@source))
}

// Whether a bare page would come straight after a volume in plain figures. "12, 50" is two pages.
fn Citation.needs_page_label(self) -> Bool {
  first = @page.first() else return false
  last_number = @volume.cut_last(',').1 else @volume
  last_number.trim_start().parse_digits(10) is not none
    and @before_page == ", "
    and @date.is_empty()
    and @unsettled_date.is_empty()
    and first.kind == :page
    and numerals.range_end(first.words, 0) is not none
    and not dates.is_year_at(first.words, 0)
    and not @is_page_in_doubt()
}

// Apart from punctuation, `words` are its volume, dates and page, in that order, and
// nothing else. A volume such as "2:" may be written as "vol. 2", and a page after one such as "12"
// may gain its label.
pub spec fn Citation.has_place(self, words: [u8]) -> Bool {
  parts = bare(@volume) + bare(@date) + bare(@unsettled_date) + bare(units.text_of(@page))
  words == parts
    or (@volume.ends_with(":") and words == "vol".bytes + parts)
    or (@needs_page_label() and any label in ["p", "pp"] {
      words == bare(@volume) + label.bytes + bare(units.text_of(@page))
    })
}

// The same, after its source.
pub spec fn Citation.is_worded_as(self, text: [u8]) -> Bool {
  bare(@source).is_prefix_of(bare(text)) and @has_place(bare(text)[bare(@source).size..])
}

// What to write between a volume or a date and this page.
fn marks_before(page: Str, usual: places.Marks) -> Text {
  claim result.bytes.all(byte => is_mark(byte))

  // "ii.345" has no space, but "ii. p. 345" needs one.
  if page[0].is_digit() { return usual }
  marks = usual.trim_end()
  "{if pinpoints.is_bracketed(page, 0) { marks.trim_suffix(",") } else { marks }} "
}

fn Citation.place(self) -> Text {
  claim @has_place(bare(result)) and result.ends_with(units.text_of(@page))

  all_dates = with_comma(@date, @unsettled_date)
  page = units.text_of(@page)
  if @needs_page_label() {
    pages = @page[0].words
    is_single = pages.bytes.all(byte => is_word_byte(byte)) and not pages.ends_with("f")
    return if is_single { "{@volume}, p. {page}" } else { "{@volume}, pp. {page}" }
  }

  var volume = copy @volume
  if @volume.strip_suffix(":") is some(number) {
    if all_dates.is_empty() and page.get(0) is some('0'..='9') { return "{@volume}{page}" }
    volume = "vol. {number}"
    prove bare(volume) == "vol".bytes + bare(@volume)
  }

  part = with_comma(volume, all_dates)
  if part.is_empty() or page.is_empty() { return "{part}{page}" }
  marks = marks_before(page, @before_page)
  prove bare(marks) == []
  "{part}{marks}{page}"
}

pub fn Citation.text(self) -> Text {
  claim @is_worded_as(result) and result.ends_with(units.text_of(@page))

  place = @place()
  if place.is_empty() { return @source }
  if @is_date_run_in
      or pinpoints.is_bracketed(place, 0)
      or (@date.is_empty() and links.ends_with_reference(@source))
      or @source.ends_with(":")
      or closer_after(@source, ",") is not none {
    return "{@source} {place}"
  }

  if closer_after(@source, ".") is some(closer) and not closer.is_empty() {
    return "{@source.trim_suffix(".{closer}")},{closer} {place}"
  }

  "{@source}, {place}"
}

// A semicolon in parentheses, as in "(1859; repr., 1990)", doesn't start another source.
spec fn divides_at(mask: [u8], at: Int) -> Bool {
  mask.get(at) == ';'
    and mask.get(at + 1) == ' '
    and mask[..at].count_of('(') <= mask[..at].count_of(')')
}

spec fn is_divided(mask: [u8]) -> Bool {
  any at in 0..mask.size { divides_at(mask, at) }
}

fn is_list(mask: [u8]) -> Bool {
  claim result == is_divided(mask)

  var depth = 0
  for at, byte in mask {
    invariant depth == mask[..at].count_of('(') - mask[..at].count_of(')')
    invariant every earlier in 0..at { not divides_at(mask, earlier) }

    if byte == '(' { depth += 1 } else if byte == ')' { depth -= 1 }
    if byte == ';' and depth <= 0 and mask.get(at + 1) == ' ' { return true }
  }

  false
}

// As in What We See Now, or Learning to see clearly.
fn may_be_in_title(mask: [u8], signal: Int, after: Int) -> Bool {
  reads_as_signal = mask[signal] is 'a'..='z' and mask.get(after) is some('A'..='Z')
  is_word_byte(mask[..signal].trim_end().last()) and not reads_as_signal
}

fn without_full_stop(source: Str) -> Str {
  shorter = source.strip_suffix(".") else return source
  word = (shorter.cut_last(' ').1 else shorter).lower_ascii()
  is_initials = word.bytes.last() is some('a'..='z') and word.get(word.size - 2) is none | some('.')
  if is_initials or abbreviations.has(word) { source } else { shorter }
}

// Takes the words before a place, and drops the punctuation that led up to it.
fn tidy_source(words: Str) -> Text {
  line = one_line(words)
  source = line.trim_end_chars(ascii_set(" ,("))
  if source.count("(") > source.count(")") { return "{source.trim_suffix(":")})" }
  without_full_stop(source)
}

// Returns where a citation with no page ends. After "Times, 4 May 1850." a sentence is a remark,
// unless it seems to name something, such as the archive that has a letter, or a web address.
fn end_without_page(mask: [u8]) -> Int {
  found = dates.find_all(mask, 0, mask.size)
  date = found.first_where(date => {
    date.is_full() and mask[..date.start].trim_end().ends_with(",") and mask.get(date.end) == '.'
  }) else return mask.size

  rest = mask[date.end..]
  if clues.cites_before(rest) or clues.cites_after(rest) or rest.contains("://") {
    mask.size
  } else {
    date.end
  }
}

// Takes a full date off the end of the source.
fn Citation.with_date_from_source(take self) -> Citation {
  line = @source.trim_suffix(":")
  if not @volume.is_empty() or not dates.is_year_at(line, line.size - 4) { return self }
  mask = masks.mask_of(line)
  found = dates.find_all(mask, 0, mask.size)
  date = found.last() else return self
  if not date.is_full() or date.end < line.size { return self }

  // In "4–5 May 1850" or "4 May and 5 May 1850", it's only one of the dates.
  before = line[..mask[..date.start].trim_end().size]
  if mask.get(date.start - 1) != ' ' or before.ends_with(" and") or before.ends_with(" to") {
    return self
  }

  Citation {
    ..self,
    source: before.trim_suffix(","),
    date: line[date.start..],
    before_page: if @source.ends_with(":") { ": " } else { ", " },
    is_date_run_in: not before.ends_with(","),
  }
}

// Returns the source that a note cites, unless it has none or several.
pub fn single_source(note: Str) -> Citation? {
  spec its_mask = masks.mask_of(note)
  spec first = places.find(its_mask, 0, its_mask.size)
  spec source_end = first?.start else end_without_page(its_mask)

  // There's no single source if another citation follows its page.
  claim if first is some(place) and clues.plainly_cites(its_mask[place.end()..]) { result is none }

  // Nor if a semicolon divides the words of its source, or a second signal does.
  claim if result is not none {
    if signals.find(its_mask[..source_end]) is some((_, after)) {
      not is_divided(its_mask[after..source_end])
        and not signals.has_signal(its_mask[after..source_end])
    } else {
      not is_divided(its_mask[..source_end])
    }
  }

  // A note does have one if it's some words with neither, then a page, and then no citation.
  claim if first is some(place)
      and not clues.cites_after(its_mask[place.end()..])
      and not signals.has_signal(its_mask[..place.start])
      and not is_divided(its_mask[..place.start])
      and not tidy_source(note[..place.start]).is_empty() {
    result is not none
  }

  mask = masks.mask_of(note)
  span = places.find(mask, 0, mask.size)
  end = span?.start else end_without_page(mask)
  if span is some(place) and clues.cites_after(mask[place.end()..]) { return none }

  // In "For another view, see Smith", the source is what follows the signal.
  var start = 0
  if signals.find(mask[..end]) is some((signal, after)) {
    if clues.cites_before(mask[..signal]) or may_be_in_title(mask, signal, after) { return none }
    start = after
  }

  if is_list(mask[start..end]) or signals.find(mask[start..end]) is not none { return none }
  source = tidy_source(note[start..end])
  if source.is_empty() { return none }
  var citation = Citation {
    source,
    may_hide_page: span is none and places.may_have_page(mask[start..end]),
  }

  if span is some(place) {
    citation.volume = one_line(note[place.start..place.volume_end])
    if place.date is some(date) { citation.date = one_line(note[date.start..date.end]) }
    citation.page = units.split(one_line(note[place.page_start..place.page_end]))
    citation.before_page = place.before_page
    citation.doubtful_words = unread.after(note, mask, place.end())
    citation.sequel = sequels.after(note, mask, place.end())
  }

  citation = citation.with_date_from_source()
  citation.has_date_elsewhere = citation.date.is_empty() and has_date(note, mask)
  citation
}
