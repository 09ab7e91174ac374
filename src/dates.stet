// Finds dates in a citation, such as "4 May 1850" or "Sept. 4, 1850". It reads masks (masks.stet).
import ./scanning { digits, is_word_byte, word_bytes }

// A month at `start..end`, with its day, its year or both.
pub data Date { start: Int, end: Int, has_day: Bool, has_year: Bool }

pub fn Date.is_full(self) -> Bool { @has_day and @has_year }

const months: List<Text> = [
  "January", "February", "March", "April", "May", "June", "July", "August", "September", "October",
  "November", "December",
]

const day_endings: List<Text> = ["", "st", "nd", "rd", "th"]

// Four digits from 1000 to 2099. To take a year for a page would make two works look like one.
pub fn is_year_at(mask: [u8], at: Int) -> Bool {
  0 <= at <= mask.size
    and mask.get(at - 1) is not some('0'..='9')
    and mask.skip(at, digits) == at + 4
    and (mask[at] == '1' or mask[at..].starts_with("20"))
}

// Such as "4.5.1850". It isn't read as a Date, since its day can't be told from its month.
pub fn has_full_stops_at(mask: [u8], start: Int) -> Bool {
  var at = start
  for _ in 0..2 {
    end = mask.skip(at, digits)
    if not at < end <= at + 2 or mask.get(end) != '.' { return false }
    at = end + 1
  }

  is_year_at(mask, at)
}

fn day_end(mask: [u8], at: Int) -> Int? {
  number_end = mask.skip(at, digits)
  day = try mask[at..number_end].to_int()
  end = mask.skip(number_end, word_bytes)
  is_day = 1 <= day <= 31 and day_endings.any(ending => ending.bytes == mask[number_end..end])
  if is_day { end } else { none }
}

// A month has a capital, unlike "may". A short one takes its period, unless that ends a sentence.
fn month_end(mask: [u8], at: Int) -> Int? {
  if mask.get(at) is not some('A'..='Z') { return none }
  end = mask.skip(at, word_bytes)
  if end - at < 3 { return none }
  month = try months.first_where(month => month.bytes.starts_with_no_case_ascii(mask[at..end]))
  has_period = end - at < month.size
    and mask.get(end) == '.'
    and mask.get(mask.skip(end + 1, " ")) is some('a'..='z' | '0'..='9' | ',')
  if has_period { end + 1 } else { end }
}

// Reads a date that begins exactly at `start`.
pub fn read_at(mask: [u8], start: Int) -> Date? {
  day_before = day_end(mask, start)
  month = try month_end(mask, mask.skip(day_before else start, " "))
  day_after = if day_before is none { day_end(mask, mask.skip(month, " ")) } else { none }
  has_day = day_before is not none or day_after is not none
  end = day_after else month
  year = mask.skip(end, ascii_set(", "))
  if is_year_at(mask, year) {
    return Date { start, end: year + 4, has_day, has_year: true }
  }

  if has_day { Date { start, end, has_day, has_year: false } } else { none }
}

// Returns each date that begins in `from..to`, in order.
pub fn find_all(mask: [u8], from: Int, to: Int) -> List<Date> {
  var found = List<Date>(), done = from
  for at in from..to {
    if mask[at] is not '0'..='9' | 'A'..='Z' { continue }
    if at < done or is_word_byte(mask.get(at - 1)) { continue }
    date = read_at(mask, at) else continue
    done = date.end
    found.push(date)
  }

  found
}

// Whether a text has any date. One in a title counts too, and that's hidden in the mask.
pub fn are_in(text: Str, mask: [u8]) -> Bool {
  not find_all(mask, 0, mask.size).is_empty() or not find_all(text, 0, text.size).is_empty()
}
