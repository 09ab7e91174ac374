// Splits a file into lines, and tells code from prose.
import ./markers { Piece }

// `text` includes the line's ending, and `number` counts from 1.
pub data Line { number: Int, text: Str, is_code: Bool = false, chapter: Int = 0 }

pub fn Line.is_blank(self) -> Bool { not @is_code and @text.is_blank() }

pub fn Line.pieces(self) -> List<Piece> {
  if @is_code { [:words(@text)] } else { markers.split(@text) }
}

pub fn Line.labels(self) -> List<Str> {
  @pieces().filter_map(piece => if piece is :marker(label) { label } else { none })
}

// Returns the line with each marker's label replaced by what `relabel` gives for it.
pub fn Line.relabeled<E>(self, relabel: fn(Str) -> Text fails E) -> Text {
  var text = ""
  for piece in @pieces() {
    match piece {
      :words(words) => text.add(words)
      :marker(label) => text.add("[^{relabel(label)}]")
    }
  }

  text
}

// Returns the run of backticks or tildes with which this line opens a block of code.
fn opening_fence(line: Str) -> Str? {
  text = line.trim_start()
  if text.starts_with("~~~") { return text[..text.bytes.skip(0, "~")] }
  size = text.bytes.skip(0, "`")
  if size >= 3 and not text[size..].has('`') { text[..size] } else { none }
}

pub fn Line.is_fence(self) -> Bool { opening_fence(@text) is not none }

fn closes(fence: Str, line: Str) -> Bool {
  text = line.trim()
  text.starts_with(fence) and text.bytes.all(byte => byte == fence[0])
}

// A fence that's never closed is prose, so that a lone ~~~ between scenes can't hide the markers in
// the rest of a book.
pub fn split(text: Str) -> List<Line> {
  var lines = List<Line>()
  for index, line in text.split_inclusive('\n') {
    lines.push(Line { number: index + 1, text: line })
  }

  var at = 0, unclosed = Set<Text>()
  while at < lines.size {
    start = at
    at += 1
    fence = opening_fence(lines[start].text) else continue
    if unclosed.has(fence) { continue }
    if lines[at..].find_where(line => closes(fence, line.text)) is some(offset) {
      at += offset + 1
      for index in start..at { lines[index].is_code = true }
    } else {
      unclosed.add(fence)
    }
  }

  lines
}
