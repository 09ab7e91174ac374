// Reads the words with which a full note's sentence goes on after its place. They aren't written
// when an ibid. is spelled out, but they may be part of its source: "Diary, p. 45, Smith Papers".
import ./addresses
import ./dates
import ./full_notes
import ./linked_text
import ./masks
import ./scanning { has_capital, letters, one_line }
import ./worded_places

// `quoted` is for the writer. Only `clauses` are compared, which leave out addresses and remarks.
pub data Sequel { quoted: Text, clauses: List<Text> }

// Besides those of full_notes.stet, these come before a name or inside one.
const abbreviations: List<Text> = [
  "v", "tr", "trans", "rev", "repr", "esp", "st", "mr", "mrs", "dr", "prof", "ms", "mss", "add",
  "univ", "coll", "lib", "hist", "soc", "dept",
]

const closers = ascii_set(")]*_\"'")

// Whether the full stop or other mark at `at` ends the sentence that has a place up to `place_end`.
fn is_sentence_end(mask: [u8], at: Int, place_end: Int) -> Bool {
  after = mask.skip(at + 1, closers)
  next = mask.get(after)
  if next is not none | some(' ' | '[' | '<') and not linked_text.is_edge(next) { return false }
  before = mask[..at].trim_end_chars(letters)
  word = mask[before.size..at].lower_ascii().utf8_lossy()
  if word.is_empty() or (at == place_end and word is not "ff" | "seq") { return true }

  // As in "J. Smith" or "e.g. Smith", but not "45 f."
  is_initial = word.size == 1
    and (before.ends_with(".") or (mask[at - 1] is 'A'..='Z' and not before.ends_with("/")))
  if is_initial or abbreviations.has(word) or full_notes.abbreviations.has(word) { return false }
  match mask.get(mask.skip(after, " ")) {
    some('a'..='z') => false
    some('0'..='9' | '(') => word.size > "Sept".size
    else => true
  }
}

fn sentence_end(mask: [u8], place_end: Int) -> Int {
  var depth = 0
  for at in place_end..mask.size {
    match mask[at] {
      '(' => depth += 1
      ')' if depth > 0 => depth -= 1
      '.' | '?' | '!' if depth == 0 and is_sentence_end(mask, at, place_end) => return at + 1
      else => {}
    }
  }

  mask.size
}

fn has_capital_or_year(clause: Str) -> Bool {
  words = linked_text.with_references(clause, _ => "")
  for at in 0..words.size {
    if dates.is_year_at(words, at) { return true }
  }

  has_capital(words)
}

// It's none unless the words have a capital or a year.
pub fn after(note: Str, mask: [u8], place_end: Int) -> Sequel? {
  end = sentence_end(mask[..masks.paragraph_end(note, place_end)], place_end)
  if mask.skip(place_end, ".") >= end { return none }
  line = one_line(masks.with_plain_spaces(linked_text.without_markers(note[place_end..end])))
  clauses = addresses.left_out_of(line)
    .split_in(ascii_set(",;:()[]"))
    .map(clause => "{clause.trim_chars(ascii_set(" .<"))}")
    .filter(clause => not clause.is_empty() and not worded_places.has_remark_word(clause))
  if not clauses.any(clause => has_capital_or_year(clause)) { return none }
  Sequel { quoted: line.trim_start_chars(ascii_set(" ,;:.)]")).trim_suffix("."), clauses }
}
