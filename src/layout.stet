// Puts prose and notes back together as a file.
import ./manuscript { Block, Style }

pub type Writer { style: Style, text: Text = "" }

pub fn Writer.new(style: Style) -> Writer { Writer { style } }

fn Writer.end_line(edit self) {
  if not @text.is_empty() and not @text.ends_with("\n") { @text.add(@style.newline) }
}

fn Writer.is_between_paragraphs(self) -> Bool {
  (_, last_line) = @text.trim_suffix("\n").cut_last('\n')
  (last_line else @text[..]).is_blank()
}

fn Writer.add_notes(edit self, notes: [Text]) {
  for index, note in notes {
    if index > 0 and @style.has_spaced_notes { @text.add(@style.newline) }
    @text.add(note)
    @end_line()
  }
}

// Writes the blocks, with all of the notes in the last slot, or else after the last paragraph.
// `relabel` gives a marker's new label, from its chapter and its old one.
pub fn Writer.add_section<E>(
  edit self,
  blocks: [Block],
  notes: [Text],
  relabel: fn(Int, Str) -> Text fails E,
) {
  home = blocks.find_last_where(block => block is :slot(_))
  last_text = blocks.find_last_where(block => block is :prose(line) and not line.is_blank())
  for index, block in blocks {
    match block {
      :prose(line) => @text.add(line.relabeled(label => relabel(line.chapter, label)))
      :slot(blanks) if home == index and not notes.is_empty() => {
        @add_notes(notes)
        @text.add(blanks)
      }
      // The paragraphs on either side of notes that have moved away mustn't run together.
      :slot(blanks) => if not @is_between_paragraphs() {
        @text.add(if blanks.is_empty() { @style.newline } else { blanks[..] })
      }
    }

    if home is none and last_text == index and not notes.is_empty() {
      @end_line()
      @text.add(@style.newline)
      @add_notes(notes)
    }
  }
}

pub fn Writer.finish(self) -> Text {
  mark = if @style.has_byte_order_mark { manuscript.byte_order_mark } else { "" }
  var text = @text[..]

  // There's a blank line too, if the notes that ended the file have moved away.
  while not @style.has_final_newline and text.strip_suffix("\n") is some(shorter) {
    text = shorter.trim_suffix("\r")
  }

  "{mark}{text}"
}
