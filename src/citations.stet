// What a note cites, and how that's written when an ibid. is spelled out. full_notes.stet and
// ibids.stet do the reading.
import ./dates
import ./linked_text
import ./masks
import ./numerals
import ./pinpoints
import ./places
import ./scanning { bare, is_mark, is_word_byte }
import ./sequels { Sequel }
import ./units { Unit }

// An empty volume, date or page is one that wasn't given.
pub data Citation {
  source: Text,
  volume: Text = "",
  date: Text = "",
  page: List<Unit> = [],
  // A date that an ibid. gave, and that may or may not replace the earlier one. Both are written.
  unsettled_date: Text = "",
  // Whatever puts its page in doubt: words after the place that go on with a number, or a year, a
  // volume or a unit that an ibid. leaves unclear. They're only compared, and never written.
  doubtful_words: Text = "",
  // The words after its full note's place that may be part of the source. They aren't written.
  sequel: Sequel? = none,
  // An ibid. replaced its page with words, such as "Preface", that may have been only a remark.
  may_lack_page: Bool = false,
  // Its note has a date, but not where an ibid. could replace it.
  has_date_elsewhere: Bool = false,
  // No page was read from its note, but its source has what may be one.
  may_hide_page: Bool = false,
  // These only say how it's punctuated.
  before_page: places.Marks = ", ",
  is_date_run_in: Bool = false,  // There's no comma, as in "Letter of 4 May 1850".
}

pub fn Citation.is_page_in_doubt(self) -> Bool { not @doubtful_words.is_empty() or @may_lack_page }

pub fn Citation.leads_to_same(self, other: Citation) -> Bool {
  @source == other.source
    and @sequel?.clauses == other.sequel?.clauses
    and @volume == other.volume
    and @date == other.date
    and @unsettled_date == other.unsettled_date
    and @page == other.page
    and @doubtful_words == other.doubtful_words
}

const closers: List<Text> = ["", "”", "’", "\"", "'", "*", "_"]

// Returns the quotation mark, if any, that comes after `text`'s final `mark`. It's none if `text`
// doesn't end with that mark.
fn closer_after(text: Str, mark: Str) -> Str? {
  for closer in closers {
    if text.ends_with("{mark}{closer}") { return closer }
  }

  none
}

pub fn ends_with_full_stop(text: Str) -> Bool { closer_after(text, ".") is not none }

fn with_comma(first: Str, second: Str) -> Text {
  claim bare(result) == bare(first) + bare(second)

  if first.is_empty() or second.is_empty() { "{first}{second}" } else { "{first}, {second}" }
}

// Whether spelling it out shows a date.
pub fn Citation.shows_date(self) -> Bool {
  not @date.is_empty()
    or not @unsettled_date.is_empty()
    or dates.are_in(@source, masks.mask_of(@source))
}

// Whether a bare page would come straight after a volume in plain figures. "12, 50" is two pages.
fn Citation.needs_page_label(self) -> Bool {
  first = @page.first() else return false
  last_number = @volume.cut_last(',').1 else @volume
  last_number.trim_start().parse_digits(10) is not none
    and @before_page == ", "
    and @date.is_empty()
    and @unsettled_date.is_empty()
    and first.kind == :page
    and numerals.range_end(first.words, 0) is not none
    and not dates.is_year_at(first.words, 0)
    and not @is_page_in_doubt()
}

// Apart from punctuation, `words` are its volume, dates and page, in that order, and
// nothing else. A volume such as "2:" may be written as "vol. 2", and a page after one such as "12"
// may gain its label.
pub spec fn Citation.has_place(self, words: [u8]) -> Bool {
  parts = bare(@volume) + bare(@date) + bare(@unsettled_date) + bare(units.text_of(@page))
  words == parts
    or (@volume.ends_with(":") and words == "vol".bytes + parts)
    or (@needs_page_label() and any label in ["p", "pp"] {
      words == bare(@volume) + label.bytes + bare(units.text_of(@page))
    })
}

// The same, after its source.
pub spec fn Citation.is_worded_as(self, text: [u8]) -> Bool {
  bare(@source).is_prefix_of(bare(text)) and @has_place(bare(text)[bare(@source).size..])
}

// What to write between a volume or a date and this page.
fn marks_before(page: Str, usual: places.Marks) -> Text {
  claim result.bytes.all(byte => is_mark(byte))

  // "ii.345" has no space, but "ii. p. 345" needs one.
  if page[0].is_digit() { return usual }
  marks = usual.trim_end()
  "{if pinpoints.is_bracketed(page, 0) { marks.trim_suffix(",") } else { marks }} "
}

fn Citation.place(self) -> Text {
  claim @has_place(bare(result)) and result.ends_with(units.text_of(@page))

  all_dates = with_comma(@date, @unsettled_date)
  page = units.text_of(@page)
  if @needs_page_label() {
    pages = @page[0].words
    is_single = pages.bytes.all(byte => is_word_byte(byte)) and not pages.ends_with("f")
    return if is_single { "{@volume}, p. {page}" } else { "{@volume}, pp. {page}" }
  }

  var volume = copy @volume
  if @volume.strip_suffix(":") is some(number) {
    if all_dates.is_empty() and page.get(0) is some('0'..='9') { return "{@volume}{page}" }
    volume = "vol. {number}"
    prove bare(volume) == "vol".bytes + bare(@volume)
  }

  part = with_comma(volume, all_dates)
  if part.is_empty() or page.is_empty() { return "{part}{page}" }
  marks = marks_before(page, @before_page)
  prove bare(marks) == []
  "{part}{marks}{page}"
}

pub fn Citation.text(self) -> Text {
  claim @is_worded_as(result) and result.ends_with(units.text_of(@page))

  place = @place()
  if place.is_empty() { return @source }
  if @is_date_run_in
      or pinpoints.is_bracketed(place, 0)
      or (@date.is_empty() and linked_text.ends_with_reference(@source))
      or @source.ends_with(":")
      or closer_after(@source, ",") is not none {
    return "{@source} {place}"
  }

  if closer_after(@source, ".") is some(closer) and not closer.is_empty() {
    return "{@source.trim_suffix(".{closer}")},{closer} {place}"
  }

  "{@source}, {place}"
}
