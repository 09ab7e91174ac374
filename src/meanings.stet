// Decides which notes are identical. Full stops, commas and spaces are overlooked, except for those
// that decide which place or source a note leads to.
import ./addresses
import ./dates
import ./masks
import ./scanning { digits, letters, word_bytes }
import ./unit_labels

const gap_bytes = ascii_set_where(c => c is '.' | ',' or c.is_space())

spec fn without_gaps(text: [u8]) -> [u8] {
  text.filter(byte => byte is not '.' | ',' and not byte.is_space())
}

// A run of full stops, commas and spaces, and all of the note on each side of it. A name is a web
// address, a DOI, or the label of a marker that has no note.
data Gap { before: [u8], marks: [u8], after: [u8], is_in_name: Bool }

fn first_run(text: [u8], set: AsciiSet) -> [u8] { text[..text.skip(0, set)] }

fn last_run(text: [u8], set: AsciiSet) -> [u8] { text[text.trim_end_chars(set).size..] }

// Returns what stands before the last number, without the gap that leads up to it.
fn Gap.before_number(self) -> [u8] {
  number = if @before.last() is some('0'..='9') { digits } else { letters }
  @before.trim_end_chars(number).trim_end_chars(gap_bytes)
}

// Such as the "l" of a line, which could be a roman numeral.
fn Gap.follows_label(self) -> Bool {
  unit_labels.like_numerals.any(label => label.trim_suffix(".").bytes == last_run(@before, letters))
}

// As in "1,204".
fn Gap.groups_thousands(self) -> Bool {
  @marks == ",".bytes and last_run(@before, digits).size <= 3 and @after.skip(0, digits) == 3
}

const number_signs: List<Text> = ["§", "¶", "-", "–"]

// "Smith, 1,204" has a page and "Smith, 1204" has a year, but "p. 1204" is a page too.
fn Gap.tells_page_from_year(self) -> Bool {
  lead = @before_number()
  dates.is_year_at(concat([last_run(@before, digits), @after.first_items(3)]), 0)
    and last_run(lead, letters).first() is not some('a'..='z')
    and not number_signs.any(sign => lead.ends_with(sign))
}

// "3.2" and "ii. xii" are one place each, where a comma would make two. A comma makes no difference
// to "vol. 2. 45" or "1963. 45".
fn Gap.joins_numbers(self) -> Bool {
  if not @marks.has('.') or @marks.has(',') or @follows_label() { return false }
  is_whole = dates.is_year_at(@before, @before.size - 4)
    or last_run(@before_number(), letters).equals_no_case_ascii("vol")
  @marks.size == 1 or not is_whole
}

fn Gap.is_between_digits(self) -> Bool {
  @before.last() is some('0'..='9') and @after.first() is some('0'..='9')
}

const small_numerals = ascii_set("ivxlc")
const capital_numerals = ascii_set("IVXLC")

fn is_numeral(word: [u8], numerals: AsciiSet) -> Bool {
  not word.is_empty() and word.skip(0, numerals) == word.size
}

// "V. I" alone may be a volume and its part, but not in "V. I. Lenin" or "N.I.V.", and nor may
// "L.C."
fn Gap.is_between_initials(self, left: [u8], right: [u8]) -> Bool {
  if left.size > 1 or right.size > 1 or @marks.has(',') { return false }
  spacers = ascii_set(". ")
  earlier = last_run(@before[..@before.size - 1].trim_end_chars(spacers), letters)
  later = first_run(@after[1..].trim_start_chars(spacers), letters)
  left[0] == 'C'
    or right[0] is 'L' | 'C'
    or (earlier is ['A'..='Z'] and not is_numeral(earlier, capital_numerals))
    or (later is ['A'..='Z', ..] and not is_numeral(later, capital_numerals))
}

// It may be typed straight after its label, as in "ppxi". But "pl" is only a label.
fn is_small_numeral(word: [u8]) -> Bool {
  labels = unit_labels.before_numeral
  is_numeral(word, small_numerals)
    or (labels.all(label => not word.equals_no_case_ascii(label)) and labels.any(label => {
      word.starts_with_no_case_ascii(label) and is_numeral(word[label.size..], small_numerals)
    }))
}

fn Gap.is_between_numerals(self) -> Bool {
  word = first_run(@after, letters)
  right = word.strip_suffix("ff") else word
  is_small = is_numeral(right, small_numerals)
  if not is_small and not is_numeral(right, capital_numerals) { return false }
  if is_small { return is_small_numeral(last_run(@before, letters)) }
  left = last_run(@before, ascii_set_where(c => c is 'A'..='Z'))
  is_numeral(left, capital_numerals) and not @is_between_initials(left, right)
}

// "l, 45" has a volume, and "l. 45" is a line.
fn Gap.tells_volume_from_label(self) -> Bool {
  @marks.starts_with(",") and @after.first() is some('0'..='9') and @follows_label()
}

// Such as the 1, a or iv of "s 3(1)(a)(iv)".
fn is_subsection(word: [u8]) -> Bool {
  word is [_] | ['a'..='z', 'a'..='z']
    or (word is ['0'..='9', ..] and not dates.is_year_at(word, 0))
    or is_numeral(word, small_numerals)
}

// "s 3(1), (2)" is two subsections, and "s 3(1)(2)" is one inside the other.
fn Gap.lists_subsections(self) -> Bool {
  left = @before.strip_suffix(")") else return false
  right = @after.strip_prefix("(") else return false
  @marks.has(',')
    and is_subsection(last_run(left, word_bytes))
    and is_subsection(first_run(right, word_bytes))
    and left.trim_end_chars(word_bytes).ends_with("(")
    and right.trim_start_chars(word_bytes).starts_with(")")
}

// As in "was .5" or "(.5".
fn Gap.ends_with_decimal_point(self) -> Bool {
  lead = @marks.strip_suffix(".") else return false
  @after.first() is some('0'..='9')
    and (lead.last() else @before.last()) is none | some(' ' | '(' | '[' | '{' | '<')
}

// Returns as much of it as counts.
fn Gap.meaning(self) -> [u8] {
  claim without_gaps(result) == [] or result == @marks

  // Two digits never run together, unless it's the comma of a number such as 1,204.
  spec parts_digits = @before.last() is some('0'..='9') and @after.first() is some('0'..='9')
  claim if parts_digits and result.is_empty() and not @marks.is_empty() {
    @marks == ",".bytes and @after.skip(0, digits) == 3
  }

  // Nor is the full stop of "3.2" taken for a comma or a space, or one of those for a full stop.
  claim if parts_digits and @marks == ".".bytes { result == @marks }
  claim @marks.has('.') or not result.has('.')

  // The point of a number such as .5 is never overlooked.
  claim if @after.first() is some('0'..='9')
      and (@marks.ends_with(" .") or (@marks == ".".bytes and @before.last() is some('(' | '['))) {
    result.ends_with(".")
  }

  // Outside a name, it's overlooked unless a digit, a parenthesis or a roman numeral may follow.
  claim @is_in_name
    or result.is_empty()
    or (@after.first() is some(next) and "0123456789(ivxlcIVXLC".bytes.has(next))

  if @is_in_name { return @marks }
  if @ends_with_decimal_point() { return " ." }
  if @lists_subsections() or @tells_volume_from_label() { return "," }
  if not @is_between_digits() and not @is_between_numerals() { return "" }
  if @groups_thousands() {
    return if @tells_page_from_year() { "," } else { "" }
  }

  if @joins_numbers() { "." } else { " " }
}

// Whether these words, which have no gap, end inside a name.
fn ends_in_name(words: [u8], begin_in_name: Bool) -> Bool {
  // A bracket ends it, unless that's one of the name's own pairs, as in "S0140(05)".
  if words.last() is some('>' | ')' | ']') {
    return begin_in_name
      and words.count(byte => byte is '<' | '(' | '[')
        >= words.count(byte => byte is '>' | ')' | ']')
  }

  begin_in_name or addresses.begins_in(words) or (words.has('^') and words.contains("[^"))
}

// Two notes are identical if this is the same for both.
pub fn meaning_of(note: Str) -> List<u8> {
  // Every letter, capital, digit, mark of italics and other mark counts, in its order.
  claim without_gaps(result) == without_gaps(masks.with_plain_spaces(note))

  spaced = masks.with_plain_spaces(note)
  text = spaced.bytes
  var meaning = List<u8>(), done = 0, is_in_name = false
  while text[done..].find_in(gap_bytes) is some(offset) {
    invariant 0 <= done <= text.size and without_gaps(meaning) == without_gaps(text[..done])

    start = done + offset
    end = text.skip(start, gap_bytes)
    marks = text[start..end]
    is_in_name = ends_in_name(text[done..start], is_in_name or addresses.is_in_doi(text, done))
      and not marks.has(' ')
      and end < text.size
    gap = Gap { before: text[..start], marks, after: text[end..], is_in_name }
    prove without_gaps(marks) == []
    prove text[..end] == text[..done] + text[done..start] + marks
    meaning.extend(text[done..start])
    meaning.extend(gap.meaning())
    done = end
  }

  meaning.extend(text[done..])
  meaning
}
