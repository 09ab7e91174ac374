// Runs the whole job on a list of notes.
import ./renumber { renumber }

// Labels the notes from 1, and puts markers in the given order.
pub fn file_of(old_notes: [Text], markers: [Int]) -> Text {
  var file = markers.map(label => "[^{label}]").join("") + "\n\n"
  for index, note in old_notes { file.add("[^{index + 1}]: {note}\n") }
  file
}

// Returns the new notes.
pub fn reordered(old_notes: [Text], markers: [Int]) -> List<Text> {
  text = renumber(file_of(old_notes, markers)).text
  new_notes = text.trim_suffix("\n").split_text("\n[^")[1..]
  new_notes.map(note => "{note.cut(' ').1 else panic("a note has a space")}")
}

// Returns the new markers.
pub fn markers_of(old_notes: [Text], markers: [Int]) -> Text {
  renumber(file_of(old_notes, markers)).text.cut('\n').0
}

pub fn warnings(old_notes: [Text], markers: [Int]) -> List<Text> {
  notices = renumber(file_of(old_notes, markers)).notices
  notices.filter(notice => notice.needs_attention).map(notice => notice.message)
}

pub fn expect_mended(old_notes: [Text], markers: [Int], new_notes: [Text]) {
  expect reordered(old_notes, markers) == new_notes
  expect warnings(old_notes, markers) == []
}
