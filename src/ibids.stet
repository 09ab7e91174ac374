// Finds ibid. in a note, and spells it out.
import ./citations { Citation }
import ./dates
import ./masks { Pair }
import ./pinpoints
import ./places
import ./scanning { is_word_char_at, is_word_char_before, one_line, starts_word, word_bytes }
import ./signals
import ./units { Unit }
import ./unread
import ./worded_places

// "Ibid., p. 5", at `start..end` in its note. Its volume, date and page are empty unless it gives
// them. When it's spelled out, `prefix` closes any italics that began at an earlier word, and
// `suffix` is punctuation in that range that has to stay.
pub data Ibid {
  start: Int,
  end: Int,
  volume: Text = "",
  date: Text = "",
  has_year: Bool = true,
  // One that isn't read as its date, as in "Ibid., letter of 5 May 1850".
  date_in_words: Text = "",
  page: List<Unit> = [],
  unread: Text = "",            // The words after it, if they go on with a number.
  may_be_remark: Bool = false,  // Its page is words with a capital and no number.
  before_page: places.Marks = ", ",
  prefix: Text = "",
  suffix: Text = "",
}

pub fn Ibid.gives_volume_or_date(self) -> Bool { not @volume.is_empty() or not @date.is_empty() }

// After "Annual Report, 1850, 4", "Ibid., 1851" may be another year's report, or a page.
fn Ibid.may_give_year(self, previous: Citation) -> Bool {
  @page.first() is some(unit)
    and dates.is_year_at(unit.words, 0)
    and dates.is_year_at(previous.source, previous.source.size - 4)
}

// After "vol. 2, 3, p. 45", "Ibid., 4, p. 7" may replace either number.
fn Ibid.may_give_issue(self, previous: Citation) -> Bool {
  not @page.is_empty() and previous.volume.has(',') and @volume.parse_digits(10) is not none
}

// Returns the words that put its page in doubt, if it brings a doubt of its own.
fn Ibid.doubtful_words(self, previous: Citation) -> Text? {
  if not @unread.is_empty() { return @unread }
  if @may_give_year(previous) { return @page[0].words }
  if @may_give_issue(previous) { return previous.volume }
  if @gives_volume_or_date() { none } else { units.rival(previous.page, @page)?.words }
}

// Whether words such as "Preface" stand in place of a page, once it's read after `previous`.
fn Ibid.may_lose_page(self, previous: Citation) -> Bool {
  if @gives_volume_or_date() { return false }
  if @page.first()?.kind is none | some(:note) { return previous.may_lack_page }
  @may_be_remark and (previous.may_lack_page or previous.page.any(unit => unit.kind != :title))
}

// What this ibid. means, if the note before it cites `previous`.
pub fn Ibid.read_after(self, previous: Citation) -> Citation {
  claim result.source == previous.source and result.sequel == previous.sequel
  claim if not @gives_volume_or_date() and @page.is_empty() and @date_in_words.is_empty() {
    result == Citation {
      ..previous,
      doubtful_words: if @unread.is_empty() { previous.doubtful_words } else { @unread },
    }
  }

  claim result.page
    == if @gives_volume_or_date() { @page } else { units.within(previous.page, @page) }
  claim result.volume == if @volume.is_empty() { previous.volume } else { @volume }
  claim result.date
    == if not @date.is_empty() and @has_year and not previous.has_date_elsewhere {
      @date
    } else if @volume.is_empty() {
      previous.date
    } else {
      ""
    }

  // A date that can't replace the old one isn't dropped, and a doubt about an earlier one is passed
  // on.
  claim if not @date.is_empty() and (not @has_year or previous.has_date_elsewhere) {
    result.unsettled_date == @date
  }

  claim if not @gives_volume_or_date() and not previous.unsettled_date.is_empty() {
    not result.unsettled_date.is_empty()
  }

  // So is a doubt about the page, since the words that weren't read may have been a volume.
  claim if not @unread.is_empty() or not previous.doubtful_words.is_empty() {
    not result.doubtful_words.is_empty()
  }

  claim if @unread.is_empty() and @page.is_empty() {
    result.doubtful_words == previous.doubtful_words
  }

  // And words that may be a remark never take the place of a number without leaving a doubt.
  claim if @may_be_remark
      and not @gives_volume_or_date()
      and @page.first()?.kind == :title
      and previous.page.any(unit => unit.kind != :title) {
    result.may_lack_page
  }

  var meant = Citation { ..previous, may_lack_page: @may_lose_page(previous) }
  if @doubtful_words(previous) is some(words) { meant.doubtful_words = words }
  if @gives_volume_or_date() {
    meant = Citation { ..meant, page: @page, unsettled_date: "", before_page: @before_page }
  } else {
    meant.page = units.within(previous.page, @page)
  }

  if not @volume.is_empty() { meant = Citation { ..meant, volume: @volume, date: "" } }
  if not @date.is_empty() {
    if @has_year and not previous.has_date_elsewhere {
      meant.date = @date
    } else {
      meant.unsettled_date = @date
    }
  } else if not @date_in_words.is_empty() {
    if meant.shows_date() {
      meant.unsettled_date = @date_in_words
    } else {
      meant.has_date_elsewhere = true
    }
  }

  meant
}

fn Ibid.words_for(self, citation: Citation) -> Text {
  claim if @date_in_words.is_empty() {
    citation.is_worded_as(result.trim_suffix(@suffix))
  } else {
    Citation { ..citation, unsettled_date: "" }.is_worded_as(result.trim_suffix(@suffix))
  }

  // A date in words is still there, and needn't be written twice.
  text = if @date_in_words.is_empty() {
    citation.text()
  } else {
    Citation { ..citation, unsettled_date: "" }.text()
  }

  if @suffix == "." and citations.ends_with_full_stop(text) { text } else { text + @suffix }
}

pub fn Ibid.spelled_as(self, citation: Citation) -> Text {
  claim result == @prefix.bytes + @words_for(citation).bytes

  @prefix + @words_for(citation)
}

const spellings: List<Text> = ["ibidem", "ibid", "ib."]

// Returns where the word ends, without its period.
fn word_end(mask: [u8], at: Int) -> Int? {
  word = try spellings.first_where(word => mask[at..].starts_with_no_case_ascii(word))
  end = at + word.trim_suffix(".").size
  if not starts_word(mask, at) or is_word_char_at(mask, end) { return none }

  // "ibid.com" is a name, but "ibid.p.52" isn't.
  runs_on = mask.get(end) == '.' and mask.get(end + 1) is some('a'..='z')
  if runs_on and mask[at] == 'i' and places.read_at(mask, end + 1) is none { none } else { end }
}

pub fn is_at(mask: [u8], at: Int) -> Bool { word_end(mask, at) is not none }

fn skip_one(mask: [u8], at: Int, byte: u8) -> Int {
  if mask.get(at) == byte { at + 1 } else { at }
}

const pauses = ascii_set(",;:")

// Takes in italics that close at `end`, or after a period, comma, semicolon or colon there.
fn take_closer(mask: [u8], edit end: Int, edit closed: Pair?) {
  if closed is not none { return }
  at = mask.skip(skip_one(mask, end, '.'), pauses)
  pair = masks.emphases.first_where(pair => mask[at..].starts_with(pair.close)) else return
  closed = pair
  end = at + pair.close.size
}

// Takes in the period and any italics that close after the word, which ends at `end`. Returns where
// its place would begin.
fn place_start(mask: [u8], edit end: Int, edit closed: Pair?) -> Int {
  take_closer(mask, edit end, edit closed)
  end = skip_one(mask, end, '.')
  mask.skip(skip_one(mask, skip_one(mask, end, ','), ':'), " ")
}

// If the words after "Ibid." do, its period is also the one that ends its sentence.
fn may_begin_sentence(rest: [u8]) -> Bool {
  rest.trim_start().first() is not some('a'..='z' | ',' | ';' | ':' | '(' | ')' | ']' | '-')
}

// Reads a place at `start` that may be in words, or be a date and then words: "May 5, 1950, A2".
fn read_place_or_words(note: Str, mask: [u8], start: Int) -> places.Span? {
  span = places.read_at(mask, start, may_lack_year: true)
    else return worded_places.read_at(note, mask, start)
  end = span.end()
  if span.date is none or span.page_start < span.page_end or mask.get(end) != ',' { return span }
  words = worded_places.read_at(note, mask, mask.skip(end + 1, " ")) else return span
  places.Span { ..span, page_start: words.page_start, page_end: words.page_end }
}

// Returns a position just inside the third word of the clause that goes on from `start`.
fn after_two_words(mask: [u8], start: Int) -> Int {
  gaps = ascii_set(" ,(")
  var at = mask.skip(start, gaps)
  for _ in 0..2 { at = mask.skip(mask.skip(at, word_bytes), gaps) }
  min(at + 1, mask.size)
}

// Deals with the italics whose closing mark it took in. Those around just the ibid. go with it, and
// those that began at an earlier word are closed before it, so that its source isn't in them.
fn Ibid.settle_italics(edit self, pair: Pair, note: Str, mask: [u8], done: Int) {
  lead = mask[done..@start]
  words = mask[..done + lead.trim_end_chars(ascii_set(" ([-")).size]
  if lead.ends_with(pair.open) {
    @start -= pair.open.size
  } else if masks.leaves_open(words, pair) and not words.ends_with(pair.open) {
    @prefix = pair.close + note[words.size..@start]
    @start = words.size
  } else {
    @suffix.add(pair.close)
  }
}

// `done` is where the ibid. before this one ended.
fn read_at(note: Str, mask: [u8], start: Int, done: Int) -> Ibid? {
  var ibid = Ibid { start, end: try word_end(mask, start) }, closed: Pair? = none
  var last_word = ibid.end
  next = place_start(mask, edit ibid.end, edit closed)
  has_comma = mask[last_word..next].has(',')

  // In the middle of a sentence, the words after the comma are more likely the rest of it.
  span = places.read_note_at(mask, next)
    else if has_comma and mask[start] == 'I' {
      read_place_or_words(note, mask, next)
    } else {
      places.read_at(mask, next, may_lack_year: true)
    }

  if span is some(place)
      and not mask[last_word..next].has(';')
      and (has_comma or place.is_complete(mask) or pinpoints.is_plain(mask, next)) {
    ibid.volume = one_line(note[place.start..place.volume_end])
    if place.date is some(date) {
      ibid.date = one_line(note[date.start..date.end])
      ibid.has_year = date.has_year
    }

    ibid.page = units.split(one_line(note[place.page_start..place.page_end]))
    ibid.may_be_remark = ibid.page.first()?.kind == :title and mask[place.page_start] is 'A'..='Z'
    ibid.before_page = place.before_page
    ibid.end = place.end()
    last_word = place.end()
    take_closer(mask, edit ibid.end, edit closed)
  }

  ibid.unread = unread.after(note, mask, last_word)
  marks = mask[last_word..ibid.end]
  ibid.suffix = marks.filter(mark => pauses.has(mark)).utf8_lossy()
  is_last = ibid.suffix.is_empty() and may_begin_sentence(mask[ibid.end..])

  // A period after a place, as in "52ff.", never belongs to the ibid.
  if marks.has('.') and (is_last or last_word > next) { ibid.suffix.insert(0, ".") }

  if ibid.date.is_empty() {
    limit = if ibid.suffix == "." { ibid.end } else { after_two_words(mask, ibid.end) }
    found = dates.find_all(mask, start, limit)
    if found.first() is some(date) { ibid.date_in_words = one_line(note[date.start..date.end]) }
  }

  if closed is some(pair) { ibid.settle_italics(pair, note, mask, done) }
  ibid
}

// Whether `lead` ends with a word that isn't a signal, and then only spaces and marks of italics.
fn ends_with_own_word(lead: Str) -> Bool {
  plain = masks.without_emphases(lead)
  mask = masks.mask_of(plain)
  words = mask.trim_end()
  is_word_char_before(plain, words.size)
    and plain[words.size..].count("\n") < 2
    and not signals.comes_last(words)
}

// Such as the "Ib." of "Late Minoan Ib.", which has a capital and no page, and goes on from a word.
fn may_be_name(note: Str, mask: [u8], start: Int, done: Int) -> Bool {
  if mask[start] != 'I' or word_end(mask, start) != start + "Ib".size { return false }
  var end = start + "Ib".size, closed: Pair? = none
  next = place_start(mask, edit end, edit closed)
  has_page = places.read_at(mask, next) is some(place)
    and (place.is_complete(mask) or pinpoints.is_plain(mask, next))
  not has_page and ends_with_own_word(note[done..start])
}

// The ibids in a note, in order. An "Ib." that may be part of a name isn't one of them.
pub data Found { ibids: List<Ibid> = [], has_name: Bool = false }

pub fn find_all(note: Str, mask: [u8]) -> Found {
  var found = Found {}, done = 0, end = 0
  for at in 0..mask.size {
    if at < done or mask[at] is not 'i' | 'I' { continue }
    if at >= end { end = masks.paragraph_end(note, at) }
    if may_be_name(note, mask[..end], at, done) {
      found.has_name = true
      done = at + "Ib".size
      continue
    }

    ibid = read_at(note[..end], mask[..end], at, done) else continue
    done = ibid.end
    found.ibids.push(ibid)
  }

  found
}
