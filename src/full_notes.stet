// Reads what a full note, one with no ibid., cites. A note is free text, so this goes by the usual
// conventions, and leans toward "more than one source" and toward keeping words in the source.
import ./addresses
import ./citations { Citation }
import ./clues
import ./dates
import ./masks
import ./places
import ./scanning { is_word_byte, one_line }
import ./sequels
import ./signals
import ./units
import ./unread

// A semicolon in parentheses, as in "(1859; repr., 1990)", doesn't start another source.
spec fn divides_at(mask: [u8], at: Int) -> Bool {
  mask.get(at) == ';'
    and mask.get(at + 1) == ' '
    and mask[..at].count_of('(') <= mask[..at].count_of(')')
}

spec fn is_divided(mask: [u8]) -> Bool {
  any at in 0..mask.size { divides_at(mask, at) }
}

fn is_list(mask: [u8]) -> Bool {
  claim result == is_divided(mask)

  var depth = 0
  for at, byte in mask {
    invariant depth == mask[..at].count_of('(') - mask[..at].count_of(')')
    invariant every earlier in 0..at { not divides_at(mask, earlier) }

    if byte == '(' { depth += 1 } else if byte == ')' { depth -= 1 }
    if byte == ';' and depth <= 0 and mask.get(at + 1) == ' ' { return true }
  }

  false
}

// As in What We See Now, or Learning to see clearly.
fn may_be_in_title(mask: [u8], signal: Int, after: Int) -> Bool {
  reads_as_signal = mask[signal] is 'a'..='z' and mask.get(after) is some('A'..='Z')
  is_word_byte(mask[..signal].trim_end().last()) and not reads_as_signal
}

// The full stop after one of these is part of the source.
pub const abbreviations: List<Text> = [
  "al", "ed", "eds", "edn", "cit", "jr", "sr", "inc", "co", "ltd",
]

fn without_full_stop(source: Str) -> Str {
  shorter = source.strip_suffix(".") else return source
  word = (shorter.cut_last(' ').1 else shorter).lower_ascii()
  is_initials = word.bytes.last() is some('a'..='z') and word.get(word.size - 2) is none | some('.')
  if is_initials or abbreviations.has(word) { source } else { shorter }
}

// Takes the words before a place, and drops the punctuation that led up to it.
fn tidy_source(words: Str) -> Text {
  line = one_line(words)
  source = line.trim_end_chars(ascii_set(" ,("))
  if source.count("(") > source.count(")") { return "{source.trim_suffix(":")})" }
  without_full_stop(source)
}

// Returns where a citation with no page ends. After "Times, 4 May 1850." a sentence is a remark,
// unless it seems to name something, such as the archive that has a letter, or a web address.
fn end_without_page(mask: [u8]) -> Int {
  found = dates.find_all(mask, 0, mask.size)
  date = found.first_where(date => {
    date.is_full() and mask[..date.start].trim_end().ends_with(",") and mask.get(date.end) == '.'
  }) else return mask.size

  rest = mask[date.end..]
  if clues.cites_before(rest) or clues.cites_after(rest) or addresses.has_scheme(rest) {
    mask.size
  } else {
    date.end
  }
}

// Takes a full date off the end of the source.
fn with_date_from_source(take citation: Citation) -> Citation {
  line = citation.source.trim_suffix(":")
  if not citation.volume.is_empty() or not dates.is_year_at(line, line.size - 4) { return citation }
  mask = masks.mask_of(line)
  found = dates.find_all(mask, 0, mask.size)
  date = found.last() else return citation
  if not date.is_full() or date.end < line.size { return citation }

  // In "4–5 May 1850" or "4 May and 5 May 1850", it's only one of the dates.
  before = line[..mask[..date.start].trim_end().size]
  if mask.get(date.start - 1) != ' ' or before.ends_with(" and") or before.ends_with(" to") {
    return citation
  }

  Citation {
    ..citation,
    source: before.trim_suffix(","),
    date: line[date.start..],
    before_page: if citation.source.ends_with(":") { ": " } else { ", " },
    is_date_run_in: not before.ends_with(","),
  }
}

// Returns the source that a note cites, unless it has none or several.
pub fn single_source(note: Str) -> Citation? {
  spec its_mask = masks.mask_of(note)
  spec first = places.find(its_mask, 0, its_mask.size)
  spec source_end = first?.start else end_without_page(its_mask)

  // There's no single source if another citation follows its page.
  claim if first is some(place) and clues.plainly_cites(its_mask[place.end()..]) { result is none }

  // Nor if a semicolon divides the words of its source, or a second signal does.
  claim if result is not none {
    if signals.find(its_mask[..source_end]) is some((_, after)) {
      not is_divided(its_mask[after..source_end])
        and not signals.has_signal(its_mask[after..source_end])
    } else {
      not is_divided(its_mask[..source_end])
    }
  }

  // A note does have one if it's some words with neither, then a page, and then no citation.
  claim if first is some(place)
      and not clues.cites_after(its_mask[place.end()..])
      and not signals.has_signal(its_mask[..place.start])
      and not is_divided(its_mask[..place.start])
      and not tidy_source(note[..place.start]).is_empty() {
    result is not none
  }

  mask = masks.mask_of(note)
  span = places.find(mask, 0, mask.size)
  end = span?.start else end_without_page(mask)
  if span is some(place) and clues.cites_after(mask[place.end()..]) { return none }

  // In "For another view, see Smith", the source is what follows the signal.
  var start = 0
  if signals.find(mask[..end]) is some((signal, after)) {
    if clues.cites_before(mask[..signal]) or may_be_in_title(mask, signal, after) { return none }
    start = after
  }

  if is_list(mask[start..end]) or signals.find(mask[start..end]) is not none { return none }
  source = tidy_source(note[start..end])
  if source.is_empty() { return none }
  var citation = Citation {
    source,
    may_hide_page: span is none and places.may_have_page(mask[start..end]),
  }

  if span is some(place) {
    citation.volume = one_line(note[place.start..place.volume_end])
    if place.date is some(date) { citation.date = one_line(note[date.start..date.end]) }
    citation.page = units.split(one_line(note[place.page_start..place.page_end]))
    citation.before_page = place.before_page
    citation.doubtful_words = unread.after(note, mask, place.end())
    citation.sequel = sequels.after(note, mask, place.end())
  }

  citation = with_date_from_source(citation)
  citation.has_date_elsewhere = citation.date.is_empty() and dates.are_in(note, mask)
  citation
}
