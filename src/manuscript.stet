// Takes a file apart into its prose and its notes.
import ./chapters { Level, heading_level }
import ./lines { Line }
import ./markers

// The first of `lines` begins after the colon in "[^label]:".
pub data Note { label: Str, indent: Str, lines: List<Line> } where lines.size > 0

pub fn Note.line_number(self) -> Int { @lines[0].number }

pub fn Note.chapter(self) -> Int { @lines[0].chapter }

// A run of notes leaves a slot in the prose, which holds the blank lines that came after the run.
pub type Block = prose(Line) | slot(Text)

pub fn Block.line(self) -> Line? {
  if self is :prose(line) { line } else { none }
}

// The file's habits, which the output keeps.
pub data Style {
  newline: Str = "\n",
  has_byte_order_mark: Bool = false,
  has_final_newline: Bool = true,
  has_spaced_notes: Bool = false,  // There are blank lines between notes.
}

pub data Manuscript { blocks: List<Block>, notes: List<Note>, style: Style }

// Returns each chapter's blocks, from chapter 0, which may be empty.
pub fn Manuscript.chapters(self) -> List<[Block]> {
  claim result.flat_map(chapter => chapter) == @blocks

  var found = List<[Block]>(), start = 0
  for index, block in @blocks {
    if block is :prose(line) and line.chapter > found.size {
      found.push(@blocks[start..index])
      start = index
    }
  }

  found.push(@blocks[start..])
  found
}

pub const byte_order_mark = "\u{feff}"

// Returns the note that begins on this line, with just that line in it.
fn begin_note(line: Line) -> Note? {
  if line.is_code or line.is_in_comment { return none }
  text = line.text.trim_start()
  label = try markers.label_at_start(text)
  rest = try text[label.size + "[^]".size..].strip_prefix(":")
  indent = line.text[..line.text.size - text.size]
  Note { label, indent, lines: [Line { ..line, text: rest }] }
}

fn is_indented(line: Line) -> Bool { line.text.starts_with("    ") or line.text.starts_with("\t") }

// A line such as "---" or "* * *".
fn is_divider(line: Line) -> Bool {
  marks = line.text.bytes.filter(byte => not byte.is_space())
  marks.size >= 3 and marks.all(byte => byte is '-' | '*' | '_')
}

// As in Markdown, a note runs to the end of its paragraph, and takes in the indented ones after it.
fn continues_note(previous: Line, line: Line) -> Bool {
  if begin_note(line) is not none or line.chapter != previous.chapter { return false }

  // A comment goes wherever its first line does.
  if line.is_in_comment or is_indented(line) or (line.is_code and previous.is_code) { return true }
  not (previous.is_blank() or line.is_code or heading_level(line) is not none or is_divider(line))
}

fn skip_blanks(all: [Line], from: Int) -> Int {
  from + (all[from..].find_where(line => not line.is_blank()) else all.size - from)
}

// Returns the position after the last line of the note that begins at `start`.
fn end_of_note(all: [Line], start: Int) -> Int {
  var end = start + 1
  loop {
    next = skip_blanks(all, end)
    if next == all.size or not continues_note(all[next - 1], all[next]) { return end }
    end = next + 1
  }
}

pub fn read(file: Str, chapter_level: Level = 1) -> Manuscript {
  var all = lines.split(file.trim_prefix(byte_order_mark))
  chapters.mark(edit all, chapter_level)
  var style = Style {
    newline: if file.cut('\n').0.ends_with("\r") { "\r\n" } else { "\n" },
    has_byte_order_mark: file.starts_with(byte_order_mark),
    has_final_newline: file.ends_with("\n"),
  }

  var blocks = List<Block>(), notes = List<Note>(), at = 0
  while at < all.size {
    var note = begin_note(all[at]) else {
      blocks.push(:prose(all[at]))
      at += 1
      continue
    }

    end = end_of_note(all, at)
    note.lines.extend(all[at + 1..end])
    notes.push(note)
    at = skip_blanks(all, end)
    if at == all.size or begin_note(all[at]) is none {
      blocks.push(:slot(all[end..at].map(line => line.text).join("")))
    } else if at > end {
      style.has_spaced_notes = true
    }
  }

  Manuscript { blocks, notes, style }
}
