// Works out which note a marker leads to.
import ./manuscript { Note }

// A marker that could lead to either of two notes. To pick one might credit the wrong source.
pub data Ambiguous { label: Text, first_line: Int, second_line: Int }

pub type Links { notes: [Note], by_label: Map<Text, List<Size>> }

pub fn Links.new(notes: [Note]) -> Links {
  var by_label = Map<Text, List<Size>>()
  for index, note in notes { by_label.get_or_insert(note.label, []).push(index) }
  Links { notes, by_label }
}

// Returns the position of the note with this label.
pub fn Links.find(self, label: Str) -> Size? {
  candidates = try @by_label.get(label)
  if candidates is [first, second, ..] {
    fail Ambiguous {
      label,
      first_line: @notes[first].line_number(),
      second_line: @notes[second].line_number(),
    }
  }

  candidates.first()
}

// The label for a marker that has no note. It's never a number, which some note might now have.
pub fn missing_label(label: Str) -> Text {
  if label.bytes.all(byte => byte.is_digit()) { "missing-{label}" } else { label }
}

// Notes can have markers in them too. Notes are compared and copied, so while they're worked on,
// each such marker is a link that doesn't depend on labels: the position of its note, between two
// zero bytes. A file has no zero bytes of its own.
pub fn Links.linked_text(self, note: Note, on_missing: fn(Int, Str)) -> Text {
  var text = ""
  for line in note.lines {
    for piece in line.pieces() {
      match piece {
        :words(words) => text.add(words)
        :marker(label) => if @find(label) is some(target) {
          text.add("\0{target}\0")
        } else {
          on_missing(line.number, label)
          text.add("[^{missing_label(label)}]")
        }
      }
    }
  }

  text
}

fn target_of(link: Str) -> Size { Size(link.to_int() else panic("a link holds a position")) }

pub fn targets_in(linked: Str) -> List<Size> {
  var targets = List<Size>()
  for index, part in linked.split(0).list() {
    if index % 2 == 1 { targets.push(target_of(part)) }
  }

  targets
}

// Turns links back into markers, given the new number of each note.
pub fn with_markers(linked: Str, numbers: Map<Size, Int>) -> Text {
  var text = ""
  for index, part in linked.split(0).list() {
    if index % 2 == 1 { text.add("[^{numbers[target_of(part)]}]") } else { text.add(part) }
  }

  text
}
