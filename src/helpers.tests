// Runs the whole job on a list of notes.
import ./renumber { Settings, renumber }

// Labels the notes from 1, and puts markers in the given order.
pub fn file_of(old_notes: [Text], markers: [Int]) -> Text {
  var file = markers.map(label => "[^{label}]").join("") + "\n\n"
  for index, note in old_notes { file.add("[^{index + 1}]: {note}\n") }
  file
}

// Returns the new notes.
pub fn reordered(old_notes: [Text], markers: [Int]) -> List<Text> {
  text = renumber(file_of(old_notes, markers)).text
  new_notes = text.trim_suffix("\n").split_text("\n[^")[1..]
  new_notes.map(note => "{note.cut(' ').1 else panic("a note has a space")}")
}

// Returns the new markers.
pub fn markers_of(old_notes: [Text], markers: [Int]) -> Text {
  renumber(file_of(old_notes, markers)).text.cut('\n').0
}

pub fn warnings(old_notes: [Text], markers: [Int]) -> List<Text> {
  notices = renumber(file_of(old_notes, markers)).notices
  notices.filter(notice => notice.needs_attention).map(notice => notice.message)
}

pub fn expect_mended(old_notes: [Text], markers: [Int], new_notes: [Text]) {
  expect reordered(old_notes, markers) == new_notes
  expect warnings(old_notes, markers) == []
}

// Moves the last note to the front, and leaves the others in order.
fn last_first(count: Int) -> List<Int> { [count] + List.filled_by(count - 1, at => at + 1) }

// `chain` is a place in *A*, and then the words after each "Ibid.", with bars between them. Spells
// out the last, and adds "(check)" if there's a warning.
pub fn last_spelled(chain: Str) -> Text {
  (place, ibids) = chain.cut('|')
  later = (ibids else panic("it has an ibid.")).split('|').map(words => {
    if words.is_empty() { "Ibid." } else { "Ibid.{words}." }
  })

  old_notes = ["*A*, {place}."] + later
  order = last_first(old_notes.size)
  advice = if warnings(old_notes, order).is_empty() { "" } else { " (check)" }
  "{reordered(old_notes, order)[0].trim_prefix("*A*, ")}{advice}"
}

// Returns the last note, once it's been moved to the front, if the writer is asked to check its
// `subject`, such as "page". While nothing has moved, there mustn't be a warning.
pub fn to_check(subject: Str, old_notes: [Text]) -> Text {
  in_order = List.filled_by(old_notes.size, index => index + 1)
  expect_mended(old_notes, in_order, old_notes)
  found = warnings(old_notes, [old_notes.size] + in_order)
  if found.is_empty() { return "none" }
  expect found.size == 1
  found[0].cut_text("is spelled out, but check its {subject}: ").1 else "another warning"
}

// Returns the new text and then the notices, with the first of each pair replaced by the second. So
// two wordings that should be treated alike can be compared.
pub fn outcome_with(
  replacements: [(Text, Text)],
  old_notes: [Text],
  markers: [Int],
  references: Bool,
) -> List<Text> {
  outcome = renumber(file_of(old_notes, markers), Settings { references })
  var texts = [outcome.text] + outcome.notices.map(notice => notice.message)
  for edit text in texts {
    for (from, to) in replacements { text = text.replace(from, to) }
  }

  texts
}
