// Splits a file into lines, and tells code from prose.
import ./markers { Piece }

// `text` includes the line's ending, and `number` counts from 1.
// `is_in_comment` is for the lines after a "<!--", up to the one with its "-->".
pub data Line {
  number: Int,
  text: Str,
  is_code: Bool = false,
  is_in_comment: Bool = false,
  chapter: Int = 0,
}

pub fn Line.is_blank(self) -> Bool { not @is_code and @text.is_blank() }

pub fn Line.pieces(self) -> List<Piece> {
  if @is_code { [:words(@text)] } else { markers.split(@text) }
}

pub fn Line.labels(self) -> List<Str> { @pieces().filter_map(piece => piece.label()) }

// Returns the labels of what would be markers, if they weren't between backticks.
pub fn Line.hidden_labels(self) -> List<Str> {
  if @is_code or not @text.has('`') { return [] }
  var labels = List<Str>()
  for piece in @pieces() {
    :words(words) = piece else continue
    labels.append(markers.split(words, skips_code: false).filter_map(inner => inner.label()))
  }

  labels
}

// Returns the line with each marker's label replaced by what `relabel` gives for it.
pub fn Line.relabeled<E>(self, relabel: fn(Str) -> Text fails E) -> Text {
  var text = ""
  for piece in @pieces() {
    match piece {
      :words(words) => text.add(words)
      :marker(label) => text.add("[^{relabel(label)}]")
    }
  }

  text
}

const margin = ascii_set(" \t>")

// Leaves out the indent, and the marks of any quotations and lists that the line begins.
fn without_margin(line: Str) -> Str {
  var text = line
  loop {
    text = text.trim_start_chars(margin)
    number = text.bytes.skip(0, ascii_set("0123456789"))
    is_item = if number > 0 {
      text.get(number) is some('.' | ')')
    } else {
      text.get(0) is some('-' | '*' | '+')
    }

    if not is_item or text.get(number + 1) != ' ' { return text }
    text = text[number + 1..]
  }
}

// Returns the run of backticks or tildes with which this line opens a block of code.
fn opening_fence(line: Str) -> Str? {
  text = without_margin(line)
  if text.starts_with("~~~") { return text[..text.bytes.skip(0, "~")] }
  size = text.bytes.skip(0, "`")
  if size >= 3 and not text[size..].has('`') { text[..size] } else { none }
}

pub fn Line.is_fence(self) -> Bool { opening_fence(@text) is not none }

fn quote_depth(line: Str) -> Int { line[..line.size - without_margin(line).size].count(">") }

// A block ends in the same quotation that it began in, which is `depth` deep.
fn closes(fence: Str, depth: Int, line: Str) -> Bool {
  text = line.trim_start_chars(margin).trim()
  text.starts_with(fence)
    and text.bytes.all(byte => byte == fence[0])
    and quote_depth(line) == depth
}

// A fence that's never closed is prose, so that a lone ~~~ between scenes can't hide the markers in
// the rest of a book.
pub fn split(text: Str) -> List<Line> {
  var lines = List<Line>()
  for index, line in text.split_inclusive('\n') {
    lines.push(Line { number: index + 1, text: line })
  }

  var at = 0, unclosed = Set<(Text, Int)>()
  while at < lines.size {
    start = at
    at += 1
    fence = opening_fence(lines[start].text) else continue
    depth = quote_depth(lines[start].text)
    if unclosed.has((fence, depth)) { continue }
    if lines[at..].find_where(line => closes(fence, depth, line.text)) is some(offset) {
      at += offset + 1
      for index in start..at { lines[index].is_code = true }
    } else {
      unclosed.add((fence, depth))
    }
  }

  mark_comments(edit lines)
  lines
}

// As with a fence, a comment has to begin its line, and is prose if it's never closed.
fn mark_comments(edit lines: [Line]) {
  var at = 0
  while at < lines.size {
    start = at
    at += 1
    if lines[start].is_code or not lines[start].text.trim_start().starts_with("<!--") { continue }
    at += lines[start..].find_where(line => line.text.contains("-->")) else return
    for index in start + 1..at { lines[index].is_in_comment = true }
  }
}
