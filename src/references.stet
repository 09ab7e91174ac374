// Finds references to notes by their numbers, such as "(n 3)" or "see notes 2 and 4–6 above". Its
// masks are those of passages.stet.
import ./dates
import ./ibids
import ./linked_text
import ./masks
import ./passages
import ./pinpoints
import ./places
import ./scanning { digits, is_digit_at, is_word_char_at, letters, starts_word, word_bytes }
import ./shorthand
import ./signals

pub data Extent { start: Int, end: Int }

// One label, or the two ends of a range.
pub data Item { first: Extent, last: Extent? = none }

pub fn Item.end(self) -> Int { (@last else @first).end }

// What words such as "note 3" are taken for. `bare` ones have nothing to make them a reference.
pub table Standing | is_renumbered: Bool | warning: Str? {
  own              | true                | none
  bare             | false               | none
  cited_work       | false               | none
  own_page         | false               | "follows a page, and is left as it is: check whether it's your own"
  after_number     | true                | "is renumbered, but follows what may be a page: check that it's your own"
  quoted           | false               | "is inside quotation marks, and is left as it is"
  other_work       | false               | "is followed by \"of\", \"to\" or \"in\", and is left as it is"
  singular_range   | false               | "has a range after a singular, and is left as it is"
  run_together     | false               | "has no space before its number, and is left as it is"
}

pub table Direction | points_back: Bool | opposite: Str {
  above             | true              | "below"
  below             | false             | "above"
  supra             | true              | "infra"
  infra             | false             | "supra"
}

// `is_set_off` says that a comma comes between it and its reference.
pub data DirectionWord { start: Int, direction: Direction, is_set_off: Bool }

pub fn DirectionWord.end(self) -> Int { @start + @direction.name.size }

// Its word, such as "note", begins at `start`. A plain one stands alone in parentheses.
pub data Reference {
  start: Int,
  items: List<Item>,
  before: DirectionWord?,
  after: DirectionWord?,
  is_plain: Bool,
  standing: Standing,
} where items.size > 0

pub fn Reference.end(self) -> Int { @items[@items.size - 1].end() }

pub fn Reference.labels(self) -> List<Extent> {
  var labels = List<Extent>()
  for item in @items {
    labels.push(item.first)
    if item.last is some(last) { labels.push(last) }
  }

  labels
}

const singulars: List<Text> = ["n", "note", "footnote"]
const plurals: List<Text> = ["nn", "notes", "footnotes"]
const prepositions: List<Text> = ["of", "to", "in"]
const dashes: List<Text> = ["--", "-", "–", "\u{2010}", "\u{2011}"]

// Italics count as spaces.
const spaces = ascii_set(" *")
const gaps = ascii_set(" *,")

fn is_one_of(word: [u8], words: [Text]) -> Bool {
  words.any(known => word.equals_no_case_ascii(known))
}

// It's empty if it's only the start of a word, as in "above-average".
fn word_from(mask: [u8], start: Int) -> [u8] {
  end = mask.skip(start, word_bytes)
  next = if mask.get(end) == '-' { end + 1 } else { end }
  if is_word_char_at(mask, next) { [] } else { mask[start..end] }
}

// Returns the last word, if only a gap follows it, and what comes before that word.
fn last_word(mask: [u8]) -> ([u8], [u8]) {
  words = mask.trim_end_chars(gaps)
  before = words.trim_end_chars(word_bytes)
  if starts_word(words, before.size) { (before, words[before.size..]) } else { (words, []) }
}

// Whether these are the last words, with only gaps between and after them.
fn ends_with_words(mask: [u8], words: Str) -> Bool {
  if words.strip_suffix(".") is some(short) {
    return mask.trim_end_chars(gaps).strip_suffix(".") is some(rest)
      and ends_with_words(rest, short)
  }

  (before, word) = last_word(mask)
  (earlier, some(last)) = words.cut_last(' ') else return word.equals_no_case_ascii(words)
  word.equals_no_case_ascii(last) and ends_with_words(before, earlier)
}

fn direction_named(word: [u8]) -> Direction? {
  Direction.from_name(word.lower_ascii().utf8_lossy())
}

fn direction_before(mask: [u8], start: Int) -> DirectionWord? {
  (before, word) = last_word(mask[..start])
  direction = try direction_named(word)
  DirectionWord { start: before.size, direction, is_set_off: mask[before.size..start].has(',') }
}

fn direction_after(mask: [u8], end: Int) -> DirectionWord? {
  start = mask.skip(end, gaps)
  direction = try direction_named(word_from(mask, start))
  DirectionWord { start, direction, is_set_off: mask[end..start].has(',') }
}

// An earlier run may have put one of these before a number.
const label_prefixes: List<Text> = ["missing-", "elsewhere-"]

// Such as 3 or 3a, but not 3rd or 3.2. It may have been made a link already.
fn label_at(mask: [u8], start: Int) -> Extent? {
  if linked_text.reference_end(mask, start) is some(end) { return Extent { start, end } }
  prefix = label_prefixes.first_where(prefix => mask[start..].starts_with(prefix))
  number = start + (prefix?.size else 0)
  var end = mask.skip(number, digits)
  if end == number { return none }
  if mask.get(end) is some('a'..='z') { end += 1 }
  goes_on = is_word_char_at(mask, end) or (mask.get(end) == '.' and is_digit_at(mask, end + 1))
  if goes_on { none } else { Extent { start, end } }
}

fn item_at(text: Str, mask: [u8], start: Int) -> Item? {
  first = try label_at(mask, start)
  at = mask.skip(first.end, spaces)
  dash = dashes.first_where(dash => text.bytes[at..].starts_with(dash)) else return Item { first }
  is_bullet = text[first.end..at].has('\n') and mask.get(at + dash.size) == ' '
  Item {
    first,
    last: if is_bullet { none } else { label_at(mask, mask.skip(at + dash.size, spaces)) },
  }
}

// `joiner` is all that stands between the ends of a range.
pub fn dash_in(joiner: Str) -> Str {
  dashes.first_where(dash => joiner.contains(dash)) else panic("a range has a dash")
}

// Returns the item that a comma or "and" joins to the one that ends at `end`.
fn item_after(text: Str, mask: [u8], end: Int) -> Item? {
  at = mask.skip(end, gaps)
  if word_from(mask, at) == "and".bytes {
    return item_at(text, mask, mask.skip(at + "and".size, spaces))
  }

  if mask[end..at].has(',') { item_at(text, mask, at) } else { none }
}

// Reads a word such as "note" and its labels, and looks at the words next to them.
fn read_at(text: Str, mask: [u8], start: Int, is_quoted: Bool) -> Reference? {
  word = mask[start..mask.skip(start, letters)]
  is_plural = is_one_of(word, plurals)
  if not is_plural and not is_one_of(word, singulars) { return none }
  word_end = mask.skip(start + word.size, "*")
  has_period = word.size <= "nn".size and mask.get(word_end) == '.'
  first =
    try item_at(text, mask, mask.skip(if has_period { word_end + 1 } else { word_end }, spaces))
  var items: List<Item> = [first], end = first.end()
  while is_plural and item_after(text, mask, end) is some(item) {
    items.push(item)
    end = item.end()
  }

  next = mask.skip(end, spaces)
  is_plain = mask[..start].trim_end_chars(spaces).ends_with("(") and mask.get(next) == ')'

  // In "As argued above, note 4 below", only the closer word is the reference's.
  var before = direction_before(mask, start), after = direction_after(mask, end)
  if after is not none and before?.is_set_off == true { before = none }
  if before is not none and after?.is_set_off == true { after = none }
  is_pointed = before is not none
    or after is not none
    or signals.reference_pointers.any(pointer => ends_with_words(mask[..start], pointer))
  standing: Standing = if not is_plain and not is_pointed {
    :bare
  } else if is_quoted {
    :quoted
  } else if is_one_of(word_from(mask, next), prepositions) {
    :other_work
  } else if not is_plural and first.last is not none {
    :singular_range
  } else if first.first.start == word_end {
    :run_together
  } else {
    :own
  }

  Reference { start, items, before, after, is_plain, standing }
}

// A direction word between two references is the first one's, unless it's closer to the second.
fn share_direction(edit first: Reference, edit second: Reference) {
  (some(after), some(before)) = (first.after, second.before) else return
  if after.start != before.start { return }
  if after.is_set_off and not before.is_set_off { first.after = none } else { second.before = none }
}

// Whether the words after a signal begin with a direction word, or with "id." or the like.
pub fn may_lead_to_page(words: [u8]) -> Bool {
  shorthand.is_latin_at(words, 0) or direction_named(word_from(words, 0)) is not none
}

// A note that comes straight after a page or an ibid. is the cited work's. `written` is the text
// before a reference, and `rest` is the mask from its word on. Returns none if that text makes no
// difference.
fn standing_after(written: Str, rest: [u8], ends_citation: Bool) -> Standing? {
  lead = signals.with_plain_pages(written) else written
  mask = masks.mask_of(lead)
  words = mask[..passages.with_stars(mask).trim_end_chars(ascii_set(" *,(>")).size]
  gap = mask[words.size..]
  if words.ends_with(".") and gap.trim_chars(spaces).is_empty() and rest[0] is 'A'..='Z' {
    return none
  }

  doubt: Standing? = if ends_citation { :after_number } else { none }
  text = lead.first_bytes(words.size)
  if ibids.find_all(text, mask[..text.size]).ibids.last() is some(ibid) and ibid.end == text.size {
    return if ibid.may_be_remark { doubt } else { :cited_work }
  }

  if places.ends_with_page(words) { return :cited_work }

  // A number that isn't set off is a page in "Smith 45 n. 3", but not in "Protocol 1 (n 3) 45".
  before_number = words.trim_end_chars(ascii_set("0123456789-"))
  if not is_digit_at(words, words.size - 1)
      or before_number.last() is not none | some(' ' | '(')
      or dates.is_year_at(words, words.size - 4)
      or gap.has(',') {
    return none
  }

  if not gap.has('(') and rest.skip(0, letters) <= "nn".size { :cited_work } else { doubt }
}

// Whether the last words are a direction word and then a page, as in "see above, p. 45".
fn ends_with_directed_page(mask: [u8]) -> Bool {
  for at in reverse 0..mask.size {
    if not starts_word(mask, at) { continue }
    direction = direction_named(word_from(mask, at)) else continue
    rest = mask[at + direction.name.size..].replace("*", " ")
    page = rest.trim_chars(ascii_set(" ,("))
    return places.read_at(page, pinpoints.skip_at(page, 0)) is some(span)
      and span.is_last_page(page)
  }

  false
}

// Returns them in order, whatever their standing. `text` is whole lines.
pub fn find_all(text: Str) -> List<Reference> {
  mask = passages.mask_of(text)
  is_quoted = passages.quoted(mask)
  var found = List<Reference>(), done = 0
  for at, byte in mask {
    if byte == '\n' { done = at + 1 }
    if byte is not 'n' | 'N' | 'f' | 'F' or not starts_word(mask, at) { continue }
    var reference = read_at(text, mask, at, is_quoted[at]) else continue

    // A page is set off by the parenthesis of "(n 1) 52", as it would be by a comma.
    lead: Text = if text[done] == ')' { ",{text[done + 1..at]}" } else { text[done..at] }
    next = mask.skip(reference.end(), ascii_set(" *)"))
    if standing_after(lead, mask[at..], places.ends_citation(mask, next)) is some(standing)
        and (standing == :cited_work or reference.standing == :own) {
      reference.standing = standing
    }

    // A direction word suggests that the page, and so the note, is in the writer's own book.
    if (reference.standing == :cited_work and direction_after(mask, next) is not none)
        or (reference.standing is :cited_work | :bare and ends_with_directed_page(mask[done..at])) {
      reference.standing = :own_page
    }

    done = reference.end()
    if edit found.last() is some(last) { share_direction(edit last, edit reference) }
    found.push(reference)
  }

  found
}

// Whether a linked reference is set off from a word before it, as in "Jones (n 2)" or "Jones, above
// n 2". It isn't in "As note 2 above shows". This mask is one of masks.stet.
pub fn follows_name(mask: [u8]) -> Bool {
  linked_text.before_references(mask).any(words => {
    starred = passages.with_stars(copy words)
    (before_word, word) = last_word(starred.trim_end_chars(ascii_set(" *.")))
    if not is_one_of(word, singulars) and not is_one_of(word, plurals) { return false }
    lead =
      before_word[..(direction_before(before_word, before_word.size)?.start else before_word.size)]
    lead.trim_end_chars(spaces).last() is some('(' | ',') and lead.find_in(word_bytes) is not none
  })
}
