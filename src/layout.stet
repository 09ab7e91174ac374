// Puts prose and notes back together as a file.
import ./chapters
import ./lines { Line }
import ./manuscript { Block, Manuscript, Style }

pub type Writer { style: Style, text: Text = "" }

pub fn Writer.new(style: Style) -> Writer { Writer { style } }

fn Writer.end_line(edit self) {
  if not @text.is_empty() and not @text.ends_with("\n") { @text.add(@style.newline) }
}

fn Writer.is_between_paragraphs(self) -> Bool {
  (_, last_line) = @text.trim_suffix("\n").cut_last('\n')
  (last_line else @text[..]).is_blank()
}

fn Writer.add_notes(edit self, notes: [Text]) {
  for index, note in notes {
    if index > 0 and @style.has_spaced_notes { @text.add(@style.newline) }
    @text.add(note)
    @end_line()
  }
}

// Writes the blocks, with all of the notes in the last slot, or else after the last paragraph.
// `relabel` gives a line of prose with its new labels.
pub fn Writer.add_section<E>(
  edit self,
  blocks: [Block],
  notes: [Text],
  relabel: fn(Line) -> Text fails E,
) {
  home = blocks.find_last_where(block => block is :slot(_))
  last_text = blocks.find_last_where(block => block is :prose(line) and not line.is_blank())
  for index, block in blocks {
    match block {
      :prose(line) => @text.add(relabel(line))
      :slot(blanks) if home == index and not notes.is_empty() => {
        @add_notes(notes)
        @text.add(blanks)
      }
      // The paragraphs on either side of notes that have moved away mustn't run together.
      :slot(blanks) => if not @is_between_paragraphs() {
        @text.add(if blanks.is_empty() { @style.newline } else { blanks[..] })
      }
    }

    if home is none and last_text == index and not notes.is_empty() {
      @end_line()
      @text.add(@style.newline)
      @add_notes(notes)
    }
  }
}

pub fn Writer.finish(self) -> Text {
  mark = if @style.has_byte_order_mark { manuscript.byte_order_mark } else { "" }
  var text = @text[..]

  // There's a blank line too, if the notes that ended the file have moved away.
  while not @style.has_final_newline and text.strip_suffix("\n") is some(shorter) {
    text = shorter.trim_suffix("\r")
  }

  "{mark}{text}"
}

// A code fence in a note would pair up with another, or run into a block of code, once the notes
// have moved. `line` has the first fence that's in any note.
pub data TangledFence { line: Int }

// Has an item for each line of prose that isn't blank, which says whether it's code.
fn prose_shape(parts: Manuscript) -> List<Bool> {
  parts.blocks.filter_map(block => if block is :prose(line) and not line.is_blank() {
    line.is_code
  } else {
    none
  })
}

// If a note has a fence, reads the new text back, to see that it still has its prose and its notes.
pub fn check_fences(parts: Manuscript, text: Str, note_count: Int, level: chapters.Level) {
  for note in parts.notes {
    fence = note.lines[1..].first_where(line => line.is_fence()) else continue
    after = manuscript.read(text, level)
    if after.notes.size == note_count and prose_shape(after) == prose_shape(parts) { return }
    fail TangledFence { line: fence.number }
  }
}
