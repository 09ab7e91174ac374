// Notices when a page goes on in a way that places.stet doesn't read, which puts it in doubt.
import ./addresses
import ./dates { is_year_at }
import ./linked_text
import ./masks
import ./numerals { labeled_end }
import ./scanning { has_digit, is_word_byte, one_line, word_bytes }
import ./unit_labels

// `gap` is the punctuation before `word`. A number begins a sentence only if it's the first word
// after a place, since later on it may follow a label, as in "esp. 52".
fn begins_clause(gap: [u8], word: [u8], is_first: Bool) -> Bool {
  if has_digit(word) {
    return is_first and gap.trim_end() == ".".bytes and gap.size > 1
  }

  gap.has(';') or (gap.contains(". ") and word[0] is 'A'..='Z')
}

// Returns where the next word begins. The letters of a tag such as </i> aren't one.
fn next_word(mask: [u8], from: Int) -> Int? {
  var at = from
  while not is_word_byte(try mask.get(at)) {
    tag = if mask[at] == '<' {
      masks.tags.first_where(tag => mask[at..].starts_with(tag))
    } else {
      none
    }

    at += tag?.size else 1
  }

  at
}

// Looks at the few words after a place, or after an ibid., for more of a page than was read, as in
// "52/53" or "Ibid., esp. p. A4".
fn goes_on(mask: [u8], place_end: Int) -> Bool {
  var at = place_end
  for index in 0..4 {
    start = next_word(mask, at) else return false
    gap = mask[at..start]
    at = mask.skip(start, word_bytes)
    if begins_clause(gap, mask[start..at], is_first: index == 0) { return false }

    // These are a closing bracket, a marker, an address, a note on that page and a date.
    if gap.any(byte => byte is ')' | '^' or linked_text.is_edge(byte))
        or addresses.begins_at(mask, start)
        or labeled_end(mask, start, unit_labels.notes) is not none
        or dates.read_at(mask, start) is not none {
      return false
    }

    // Further on, a year is likelier to be in a remark.
    is_number = has_digit(mask[start..at]) and (index < 2 or not is_year_at(mask, start))
    if is_number or labeled_end(mask, start, unit_labels.pages) is not none { return true }
  }

  false
}

// These words are only compared, and a note with many ibids mustn't be copied for each.
const max_bytes = 200

// Returns those words if the page goes on in them, and is otherwise empty.
pub fn after(note: Str, mask: [u8], place_end: Int) -> Text {
  if not goes_on(mask, place_end) { return "" }
  one_line(note[place_end..].first_bytes(max_bytes))
}
