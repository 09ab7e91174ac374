// Reads a list of pages or other units, such as "pp. 4, 7-9 and 12", from a mask (masks.stet).
import ./dates { is_year_at }
import ./linked_text
import ./masks
import ./numerals { bare_end, labeled_end }
import ./pinpoints
import ./scanning { digits, is_digit_at, word_bytes }
import ./unit_labels
import ./volumes

// Tells a page from a number in a sentence, a date, or a journal's "12, no. 3" or "12 (1990)".
pub fn can_end_page(mask: [u8], end: Int) -> Bool {
  if dates.has_full_stops_at(mask, mask[..end].trim_end_chars(digits).size) { return false }
  rest = mask[end..].trim_start()
  match rest.first() {
    none | some('.' | ';' | ':' | ')' | ']' | '*' | '_' | '<' | '[' | '-') => true
    some('(') => mask[end] == ' ' and not is_year_at(rest, rest.find_or_end(')') - 4)
    some(',') => {
      closed = masks.emphases.first_where(pair => rest[1..].starts_with(pair.close))
      next = rest[1 + (closed?.close.size else 0)..].trim_start()
      next.first() is some('a'..='z') and not next.starts_with("no.")
    }
    else => linked_text.is_edge(rest.first()) or rest.starts_with("and ")
  }
}

const after_page: List<Text> = [
  "and", "as", "at", "et", "etc", "f", "for", "in", "on", "passim", "per", "where",
]

// Tells "xii. 40 people died" and "s 3 applies" from "ii. 345 for the rest" and "s 3 as amended".
pub fn is_in_sentence(mask: [u8], number_end: Int) -> Bool {
  at = mask.skip(number_end, " ")
  word = mask[at..mask.skip(at, word_bytes)]
  mask.get(at) == '%' or (not word.is_empty() and not after_page.any(known => known.bytes == word))
}

// Returns where the next item of a list begins, after any comma, "and" or "&".
pub fn next_item(mask: [u8], end: Int) -> Int {
  at = mask.skip(if mask[end..].starts_with(", ") { end + 1 } else { end }, " ")
  if mask[at..].starts_with("& ") { return at + "& ".size }
  if mask[at..].starts_with("and ") { at + "and ".size } else { at }
}

// The rest of a list, after the item that ends at `reached`. How it's read depends on how it began.
data Tail { reached: Int, is_legal: Bool, is_plural: Bool, is_of_pages: Bool = false }

// Returns where the next item of a list ends, and whether it has a label.
fn item_after(mask: [u8], tail: Tail) -> (Int, Bool)? {
  Tail { reached, is_legal, .. } = tail
  next = next_item(mask, reached)
  labeled = pinpoints.end_of(mask, next)
    else labeled_end(mask, next, unit_labels.pages)
    else labeled_end(mask, next, unit_labels.others)
    else labeled_end(mask, next, unit_labels.notes)
  if labeled is none and is_year_at(mask, next) { return none }
  if dates.read_at(mask, next) is not none { return none }

  // In "ii. 345, iii. 12", iii is another volume. As a page it would have come before 345.
  if is_digit_at(mask, reached - 1) and volumes.small_volume_at(mask, next) is not none {
    return none
  }

  if tail.is_of_pages and volumes.bare_volume_after(mask, reached) is not none { return none }
  if labeled is some(end) { return (end, true) }
  bare = if is_legal { pinpoints.number_end(mask, next) } else { bare_end(mask, next) }
  (try bare, false)
}

// Where the last page ends in each tail that has been read, or 0 if it has none. A search starts
// again at each item of a list, and without this it would read all the rest each time.
pub type KnownTails { ends: Map<Tail, Int> = Map() }

pub fn KnownTails.new() -> KnownTails { KnownTails {} }

// Returns where the last page of a list ends, which is `first.reached` if its tail has none.
fn list_end(mask: [u8], first: Tail, edit known: KnownTails) -> Int {
  var tail = first, end = first.reached, passed = List<Tail>()
  while not known.ends.has(tail) {
    (reached, is_labeled) = item_after(mask, tail) else break
    if is_labeled or tail.is_plural or can_end_page(mask, reached) { end = reached }
    passed.push(tail)
    tail.reached = reached
  }

  if known.ends.get(tail) is some(later_end) { end = max(end, later_end) }
  for each_tail in passed {
    known.ends[each_tail] = if end > each_tail.reached { end } else { 0 }
  }

  end
}

// Reads the first item of a list.
fn first_tail(mask: [u8], at: Int) -> Tail? {
  if dates.read_at(mask, at) is not none { return none }
  pinpoint = pinpoints.end_of(mask, at)
  other_unit = pinpoint else labeled_end(mask, at, unit_labels.others)
  reached = try (other_unit else labeled_end(mask, at, unit_labels.pages) else bare_end(mask, at))

  is_plural = mask[at..].starts_with("pp") or mask[at..].starts_with("ss")
  Tail { reached, is_legal: pinpoint is not none, is_plural, is_of_pages: other_unit is none }
}

// Such as "pp. 4, 7-9 and 12" or "ch. 3, p. 45 n. 2".
pub fn pages_end(mask: [u8], at: Int, edit known: KnownTails) -> Int? {
  list_end(mask, try first_tail(mask, at), edit known)
}

// Reads the first item of a list that begins with a note, which only an ibid.'s may.
fn note_tail(mask: [u8], at: Int) -> Tail? {
  Tail { reached: try labeled_end(mask, at, unit_labels.notes), is_legal: false, is_plural: false }
}

// Such as "n. 3" or "nn. 3, 4".
pub fn notes_end(mask: [u8], at: Int) -> Int? {
  var known = KnownTails()
  list_end(mask, try note_tail(mask, at), edit known)
}

// Returns where each item of a page begins and ends. A page in words has none.
pub fn items_in(page: [u8]) -> List<(Int, Int)> {
  var tail = first_tail(page, 0) else note_tail(page, 0) else return []
  var items: List<(Int, Int)> = [(0, tail.reached)]
  while item_after(page, tail) is some((end, _)) {
    items.push((next_item(page, tail.reached), end))
    tail.reached = end
  }

  items
}
