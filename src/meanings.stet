// Decides which notes are identical. Full stops, commas and spaces are overlooked, except for those
// that decide which place or source a note leads to.
import ./dates
import ./masks { digits, letters }

const gap_bytes = ascii_set_where(c => c is '.' | ',' or c.is_space())

// A run of full stops, commas and spaces, and all of the note on each side of it.
data Gap { before: [u8], marks: [u8], after: [u8] }

fn last_run(text: [u8], set: AsciiSet) -> [u8] { text[text.trim_end_chars(set).size..] }

// Returns what stands before the last number, without the gap that leads up to it.
fn Gap.before_number(self) -> [u8] { @before.trim_end_chars(digits).trim_end_chars(gap_bytes) }

// As in "1,204".
fn Gap.groups_thousands(self) -> Bool {
  @marks == ",".bytes and last_run(@before, digits).size <= 3 and @after.skip(0, digits) == 3
}

const number_signs: List<Text> = ["§", "¶", "-", "–"]

// "Smith, 1,204" has a page and "Smith, 1204" has a year, but "p. 1204" is a page too.
fn Gap.tells_page_from_year(self) -> Bool {
  lead = @before_number()
  dates.is_year_at(concat([last_run(@before, digits), @after.first_items(3)]), 0)
    and last_run(lead, letters).first() is not some('a'..='z')
    and not number_signs.any(sign => lead.ends_with(sign))
}

// "3.2" and "ii. xii" are one place each, where a comma would make two. A comma makes no difference
// to "vol. 2. 45" or "1963. 45".
fn Gap.joins_numbers(self) -> Bool {
  if not @marks.has('.') or @marks.has(',') { return false }
  is_whole = dates.is_year_at(@before, @before.size - 4)
    or last_run(@before_number(), letters).equals_no_case_ascii("vol")
  @marks.size == 1 or not is_whole
}

fn Gap.is_between_digits(self) -> Bool {
  @before.last() is some('0'..='9') and @after.first() is some('0'..='9')
}

// Returns as much of it as counts.
fn Gap.meaning(self) -> Str {
  if not @is_between_digits() { return "" }
  if @groups_thousands() {
    return if @tells_page_from_year() { "," } else { "" }
  }

  if @joins_numbers() { "." } else { " " }
}

// Two notes are identical if this is the same for both.
pub fn meaning_of(note: Str) -> List<u8> {
  spaced = masks.with_plain_spaces(note)
  text = spaced.bytes
  var meaning = List<u8>(), done = 0
  while text[done..].find_in(gap_bytes) is some(offset) {
    start = done + offset
    end = text.skip(start, gap_bytes)
    gap = Gap { before: text[..start], marks: text[start..end], after: text[end..] }
    meaning.extend(text[done..start])
    meaning.extend(gap.meaning())
    done = end
  }

  meaning.extend(text[done..])
  meaning
}
