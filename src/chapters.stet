// Decides where chapters begin.
import ./lines { Line }

// Headings of this level, or a higher one, begin chapters. # is 1, and ## is 2.
pub type Level = Int where 1 <= it <= 6

// Returns the number of #s that make this line a heading.
pub fn heading_level(line: Line) -> Int? {
  level = line.text.bytes.skip(0, "#")
  is_heading = not line.is_code and level > 0 and line.text.get(level) is some(' ' | '\t')
  if is_heading { level } else { none }
}

// Returns the level of a heading that has this line under it.
fn underline_level(line: Line) -> Int? {
  marks = line.text.trim_end().bytes
  if marks.size < 3 or marks.any(byte => byte != marks[0]) { return none }
  match marks[0] {
    '=' => 1
    '-' => 2
    else => none
  }
}

// "Chapter 3", or "CHAPTER III. The Storm", but not "Chapter 3 shows that".
fn names_chapter(title: Str) -> Bool {
  words = title.words_n(3)
  if words.size < 2 or (words[0] != "Chapter" and words[0] != "CHAPTER") { return false }
  words[1].bytes.last() is not some(',')
    and (words.size == 2 or words[1].ends_with(":") or words[2][0] is not 'a'..='z' | '(' | '[')
}

fn begins_chapter(all: [Line], at: Int, level: Level) -> Bool {
  line = all[at]
  if line.is_in_comment { return false }
  if heading_level(line) is some(depth) {
    return depth <= level or names_chapter(line.text[depth..])
  }

  if line.is_code or line.is_blank() or line.text.trim_start().starts_with("[^") { return false }
  if at > 0 and not all[at - 1].is_blank() { return false }
  names_chapter(line.text)
    or (all.get(at + 1) is some(next) and underline_level(next) is some(under) and under <= level)
}

// Gives each line its chapter. What comes before the first heading is chapter 0.
pub fn mark(edit all: [Line], level: Level) {
  var chapter = 0
  for at in 0..all.size {
    if begins_chapter(all, at, level) { chapter += 1 }
    all[at].chapter = chapter
  }
}
