// Finds web addresses and DOIs. Its callers see different amounts of a note, so there are several
// tests, and they don't all take the same prefixes.
import ./scanning { digits, is_word_byte, letters }

// Such as "10.1000/a".
fn is_doi_at(text: [u8], at: Int) -> Bool {
  number = text[at..].strip_prefix("10.") else return false
  slash = number.skip(0, digits)
  slash >= 4 and number.get(slash) == '/'
}

// Such as the "://" of "https://". It's the only sign that's looked for after a paper's date.
pub fn has_scheme(text: [u8]) -> Bool { text.contains("://") }

const prefixes: List<Text> = ["www.", "doi:", "doi.org/", "doi 10."]

// This test is for the words after a place, where an address is left out from its first letter.
pub fn begins_at(text: [u8], at: Int) -> Bool {
  not is_word_byte(text.get(at - 1))
    and (text[text.skip(at, letters)..].starts_with("://")
      or prefixes.any(prefix => text[at..].starts_with_no_case_ascii(prefix))
      or is_doi_at(text, at))
}

// Puts a comma in place of each address, which runs to the next space.
pub fn left_out_of(line: Str) -> Text {
  var text = "", done = 0
  for at in 0..line.size {
    if at < done or not begins_at(line, at) { continue }
    text.add("{line[done..at]},")
    done = at + line.bytes[at..].find_or_end(' ')
  }

  text + line[done..]
}

// This test is for comparing notes, which reads the words between one space, comma or full stop and
// the next. It says whether an address begins anywhere in them. One that begins "doi.org/" or
// "doi 10." is only noticed at its number, by `is_in_doi`.
pub fn begins_in(words: [u8]) -> Bool {
  // Nearly every word has no colon, which is quicker to tell.
  words.ends_with("www")
    or (words.has(':') and (has_scheme(words) or words.lower_ascii().contains("doi:")))
}

// Whether the words at `at` are in a DOI that's set off from its "doi:", or has none.
pub fn is_in_doi(text: [u8], at: Int) -> Bool {
  text.get(at) is some('0'..='9')
    and (text[..at].trim_end().ends_with_no_case_ascii("doi:")
      or (at >= "10.".size and is_doi_at(text, at - "10.".size)))
}
