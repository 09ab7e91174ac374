// The whole job, from the text of a file to its new text and what the writer should be told.
import ./layout { Writer }
import ./links { Links }
import ./manuscript { Block }

// `line` is a line of the input.
pub data Remark { line: Int, message: Text, needs_attention: Bool = true }
pub data Outcome { text: Text, remarks: List<Remark> }

// Returns the notes that the markers lead to, in order of first appearance.
fn follow_markers(blocks: [Block], targets: Links, edit remarks: List<Remark>) -> Set<Size> {
  var used = Set<Size>()
  for block in blocks {
    :prose(line) = block else continue
    for piece in line.pieces() {
      :marker(label) = piece else continue
      if targets.find(label) is some(note) {
        used.add(note)
      } else {
        remarks.push(missing_note(line.number, label))
      }
    }
  }

  used
}

fn missing_note(line: Int, label: Str) -> Remark {
  new_label = links.missing_label(label)
  change = if new_label == label { "" } else { ", and is now [^{new_label}]" }
  Remark { line, message: "marker [^{label}] has no note{change}" }
}

pub fn renumber(file: Str) -> Outcome {
  parts = manuscript.read(file)
  targets = Links(parts.notes)
  var remarks = List<Remark>()
  var order = follow_markers(parts.blocks, targets, edit remarks)
  for index, note in parts.notes {
    if order.has(index) { continue }
    order.add(index)
    message = "note [^{note.label}] is unused, and is kept as [^{order.size}]"
    remarks.push(Remark { line: note.line_number(), message })
  }

  var numbers = Map<Size, Int>(), printed = List<Text>()
  for index in order {
    note = parts.notes[index]
    numbers[index] = printed.size + 1
    printed.push("{note.indent}[^{numbers[index]}]:{note.lines.map(line => line.text).join("")}")
  }

  var writer = Writer(parts.style)
  writer.add_section(parts.blocks, printed, label => {
    if targets.find(label) is some(note) { "{numbers[note]}" } else { links.missing_label(label) }
  })

  remarks.sort_by(remark => remark.line)
  Outcome { text: writer.finish(), remarks }
}
