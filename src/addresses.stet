// Finds web addresses and DOIs.
import ./scanning { digits, is_word_byte, letters }

// Such as "10.1000/a".
pub fn is_doi_at(text: [u8], at: Int) -> Bool {
  number = text[at..].strip_prefix("10.") else return false
  slash = number.skip(0, digits)
  slash >= 4 and number.get(slash) == '/'
}

const prefixes: List<Text> = ["www.", "doi:", "doi.org/", "doi 10."]

pub fn begins_at(text: [u8], at: Int) -> Bool {
  not is_word_byte(text.get(at - 1))
    and (text[text.skip(at, letters)..].starts_with("://")
      or prefixes.any(prefix => text[at..].starts_with_no_case_ascii(prefix))
      or is_doi_at(text, at))
}

// Puts a comma in place of each address, which runs to the next space.
pub fn left_out_of(line: Str) -> Text {
  var text = "", done = 0
  for at in 0..line.size {
    if at < done or not begins_at(line, at) { continue }
    text.add("{line[done..at]},")
    done = at + line.bytes[at..].find_or_end(' ')
  }

  text + line[done..]
}
