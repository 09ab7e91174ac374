// Prepares some lines of prose, or a note, to be searched for references. As in masks.stet, a mask
// has the same length as its text. But a reference may be in italics or in a quotation, so those
// aren't hidden here.
import ./lines { Line }
import ./markers
import ./masks { Pair }
import ./scanning { is_word_byte }

// Lines of one chapter that follow each other in the file. `breaks` has where their line feeds are.
pub type Passage { pub text: Str, pub chapter: Int, first_line: Int, breaks: List<Int> }

pub fn Passage.new(text: Str, first: Line) -> Passage {
  var breaks = List<Int>()
  for at, byte in text.bytes {
    if byte == '\n' { breaks.push(at) }
  }

  Passage { text, chapter: first.chapter, first_line: first.number, breaks }
}

pub fn Passage.line_at(self, at: Int) -> Int {
  @first_line + @breaks.partition_point(end => end < at)
}

// Code spans and markers are filled with backticks, and every mark of italics is a `*`. A line
// break is spaces, along with any `>` after it. Only what parts two paragraphs is filled with line
// feeds.
pub fn mask_of(text: Str) -> List<u8> {
  var mask = List<u8>()
  for line in lines.split(text) {
    margin = line.text.bytes.skip(0, ascii_set(" \t\r\n>"))
    if line.is_code or margin == line.text.size {
      mask.grow_by(line.text.size, '\n')
    } else {
      mask.grow_by(margin, ' ')
      mask.append(masks.with_stand_ins(markers.only_words(line.text[margin..])))
    }
  }

  with_stars(mask)
}

const italic_marks: List<Text> = masks.tags + ["_"]

pub fn with_stars(take mask: List<u8>) -> List<u8> {
  for mark in italic_marks {
    if mask.contains(mark) { mask = mask.replace(mark, "*".repeat(mark.size)) }
  }

  mask
}

const quotes: List<Pair> = [
  Pair { open: "\"", close: "\"" },
  Pair { open: "'", close: "'" },
  Pair { open: "“", close: "”" },
  Pair { open: "‘", close: "’" },
  Pair { open: "«", close: "»" },
  Pair { open: "„", close: "“" },
]

fn may_be_apostrophe(pair: Pair) -> Bool { pair.open == "'" or pair.open == "‘" }

// Returns the marks of a quotation that opens at `at`. Those of 5" and '90s don't open one.
fn opened_at(mask: [u8], at: Int) -> read Pair? {
  if mask[at] is not '"' | '\'' | 0xc2 | 0xe2 { return none }
  pair = try quotes.first_where(pair => mask[at..].starts_with(pair.open))
  before = mask[..at].trim_end_chars("*").last()
  if pair.open == pair.close and before is not none | some(' ' | '(' | '[' | '-' | ':') {
    return none
  }

  if may_be_apostrophe(pair) and mask.get(at + pair.open.size) is some('0'..='9') { return none }
  pair
}

fn closing_end(paragraph: [u8], from: Int, pair: Pair) -> Int? {
  var end = from
  loop {
    end += (try paragraph[end..].find_bytes(pair.close)) + pair.close.size
    if not (may_be_apostrophe(pair) and is_word_byte(paragraph.get(end))) { return end }
  }
}

// Says of each byte of a mask whether it's in a quotation. One has to close in its own paragraph,
// or else be opened again by the next.
pub fn quoted(mask: [u8]) -> List<Bool> {
  var is_quoted = List.filled(mask.size, false), at = 0
  while at < mask.size {
    paragraph = mask[at..at + mask[at..].find_or_end('\n')]
    next = mask.skip(at + paragraph.size, ascii_set(" \n"))
    var done = 0, unclosed = List<Text>()
    for start in 0..paragraph.size {
      if start < done { continue }
      pair = opened_at(paragraph, start) else continue
      if unclosed.has(pair.open) { continue }
      if closing_end(paragraph, start + pair.open.size, pair) is some(end) {
        done = end
      } else if mask[next..].starts_with(pair.open) {
        done = paragraph.size
      } else {
        unclosed.push(pair.open)
        continue
      }

      is_quoted[at + start..at + done].fill(true)
    }

    at = next
  }

  is_quoted
}
