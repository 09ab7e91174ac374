// Decides where chapters begin.
import unicode
import ./lines { Line }

// Headings of this level, or a higher one, begin chapters. # is 1, and ## is 2.
pub type Level = Int where 1 <= it <= 6

// Returns the number of #s that make this line a heading.
pub fn heading_level(line: Line) -> Int? {
  level = line.text.bytes.skip(0, "#")
  is_heading = not line.is_code and level > 0 and line.text.get(level) is some(' ' | '\t')
  if is_heading { level } else { none }
}

// Returns the level of a heading that has this line under it.
fn underline_level(line: Line) -> Int? {
  marks = line.text.trim_end().bytes
  if marks.size < 3 or marks.any(byte => byte != marks[0]) { return none }
  match marks[0] {
    '=' => 1
    '-' => 2
    else => none
  }
}

// The other ordinals add "th" to one of these, as "tenth" and "twentieth" do.
const number_words: List<Text> = [
  "zero", "one", "two", "three", "four", "five", "six", "seven", "eight", "nine", "ten", "eleven",
  "twelve", "thirteen", "fourteen", "fifteen", "sixteen", "seventeen", "eighteen", "nineteen",
  "twenty", "thirty", "forty", "fifty", "sixty", "seventy", "eighty", "ninety", "hundred", "first",
  "second", "third", "fifth", "eighth", "ninth", "twelfth",
]

fn is_number_word(word: Str) -> Bool {
  lower = word.lower_ascii()
  number_words.has(lower) or number_words.has(lower.replace("ieth", "y").trim_suffix("th"))
}

const roman_parts: List<Text> = [
  "M", "CM", "D", "CD", "C", "XC", "L", "XL", "X", "IX", "V", "IV", "I",
]

// Its parts go from large to small, unlike those of "CIVIL". Only capitals take M or D, so "Mix"
// isn't one.
fn is_roman(word: Str) -> Bool {
  capitals = word.upper_ascii()
  var rest = capitals[..]
  for roman in roman_parts {
    while rest.strip_prefix(roman) is some(shorter) { rest = shorter }
  }

  rest.is_empty()
    and not word.is_empty()
    and (word == capitals or capitals.find_in(ascii_set("MD")) is none)
}

// Whether a word begins with a number or a single letter, as "3a", "B:" and "Twenty-One" do, and
// "Q&A" and "One-Liners" don't.
fn is_number_or_letter(word: Str) -> Bool {
  bare = word.trim_start_chars(ascii_set("*_#[")).cut_text("--").0
  if bare.get(0) is some('0'..='9') { return true }
  var name = ""
  for char in bare.chars {
    is_joiner = char is '-' | '&' | '\'' | '’' and not name.is_empty()
    if not is_joiner and not unicode.is_letter(char) { break }
    name.push_char(char)
  }

  name.trim_suffix("-").split('-').all(piece => {
    piece.char_count() == 1 or is_roman(piece) or is_number_word(piece)
  })
}

// "Chapter 3", "Chapter the First" or "CHAPTER III. The Storm", but not "Chapter summary" or
// "Chapter 3 shows that".
fn names_chapter(title: Str) -> Bool {
  words = title.words_n(3)
  if words.size < 2 or (words[0] != "Chapter" and words[0] != "CHAPTER") { return false }
  number = if words.size > 2 and words[1].equals_no_case_ascii("the") { words[2] } else { words[1] }
  is_number_or_letter(number)
    and words[1].bytes.last() is not some(',')
    and (words.size == 2 or words[1].ends_with(":") or words[2][0] is not 'a'..='z' | '(' | '[')
}

fn begins_chapter(all: [Line], at: Int, level: Level) -> Bool {
  line = all[at]
  if line.is_in_comment { return false }
  if heading_level(line) is some(depth) {
    return depth <= level or names_chapter(line.text[depth..])
  }

  if line.is_code or line.is_blank() or line.text.trim_start().starts_with("[^") { return false }
  if at > 0 and not all[at - 1].is_blank() { return false }
  names_chapter(line.text)
    or (all.get(at + 1) is some(next) and underline_level(next) is some(under) and under <= level)
}

// Gives each line its chapter. What comes before the first heading is chapter 0.
pub fn mark(edit all: [Line], level: Level) {
  var chapter = 0
  for at in 0..all.size {
    if begins_chapter(all, at, level) { chapter += 1 }
    all[at].chapter = chapter
  }
}
