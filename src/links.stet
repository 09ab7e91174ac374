// Works out which note a marker leads to.
import ./manuscript { Note }

// A marker that could lead to either of two notes. To pick one might credit the wrong source.
pub data Ambiguous { label: Text, first_line: Int, second_line: Int }

pub type Links { notes: [Note], by_label: Map<Text, List<Size>> }

pub fn Links.new(notes: [Note]) -> Links {
  var by_label = Map<Text, List<Size>>()
  for index, note in notes { by_label.get_or_insert(note.label, []).push(index) }
  Links { notes, by_label }
}

// Returns the position of the note with this label.
pub fn Links.find(self, label: Str) -> Size? {
  candidates = try @by_label.get(label)
  if candidates is [first, second, ..] {
    fail Ambiguous {
      label,
      first_line: @notes[first].line_number(),
      second_line: @notes[second].line_number(),
    }
  }

  candidates.first()
}

// The label for a marker that has no note. It's never a number, which some note might now have.
pub fn missing_label(label: Str) -> Text {
  if label.bytes.all(byte => byte.is_digit()) { "missing-{label}" } else { label }
}
