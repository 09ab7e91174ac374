// Finds footnote markers, such as [^3a], in a line of text.

// A line is its pieces joined together. A marker holds its label, without the brackets.
pub type Piece = words(Str) | marker(Str)

pub fn Piece.label(self) -> Str? {
  if self is :marker(label) { label } else { none }
}

// Returns the label of the marker that `text` begins with.
pub fn label_at_start(text: Str) -> Str? {
  rest = try text.strip_prefix("[^")
  end = try rest.bytes.find_where(byte => byte.is_space() or byte is '[' | ']')
  if end > 0 and rest[end] == ']' { rest[..end] } else { none }
}

// Returns where the code span that opens at `start` ends. Backticks that nothing closes are
// ordinary text, so then it returns where they end.
fn skip_code(line: [u8], start: Int) -> Int {
  opened = line.skip(start, "`")
  var at = opened
  while line[at..].find('`') is some(offset) {
    end = line.skip(at + offset, "`")
    if end - (at + offset) == opened - start { return end }
    at = end
  }

  opened
}

// A marker doesn't count if it comes after a backslash, or with `skips_code` if it's in a code
// span.
pub fn split(line: Str, skips_code: Bool = true) -> List<Piece> {
  var pieces = List<Piece>(), done = 0, at = 0
  while at < line.size {
    if line[at] == '\\' {
      at += 2
    } else if skips_code and line[at] == '`' {
      at = skip_code(line.bytes, at)
    } else if line[at] == '[' and label_at_start(line[at..]) is some(label) {
      pieces.push(:words(line[done..at]))
      pieces.push(:marker(label))
      at += label.size + "[^]".size
      done = at
    } else {
      at += 1
    }
  }

  pieces.push(:words(line[done..]))
  pieces
}

// Returns the line with its markers and its code spans filled with backticks.
pub fn only_words(line: Str) -> List<u8> {
  var words = copy line.bytes, at = 0
  while at < line.size {
    end = if line[at] == '`' {
      skip_code(line.bytes, at)
    } else if line[at] == '[' and label_at_start(line[at..]) is some(label) {
      at + label.size + "[^]".size
    } else {
      at += if line[at] == '\\' { 2 } else { 1 }
      continue
    }

    words[at..end].fill('`')
    at = end
  }

  words
}
