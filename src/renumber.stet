// The whole job, from the text of a file to its new text and what the writer should be told.
import ./layout { Writer }
import ./links { Links }
import ./manuscript { Block }
import ./notes { Note }
import ./numbering

// `line` is a line of the input.
pub data Remark { line: Int, message: Text, needs_attention: Bool = true }
pub data Outcome { text: Text, remarks: List<Remark> }

// Returns the notes that the markers lead to, in order of first appearance.
fn follow_markers(blocks: [Block], targets: Links, edit remarks: List<Remark>) -> Set<Size> {
  var used = Set<Size>()
  for block in blocks {
    :prose(line) = block else continue
    for piece in line.pieces() {
      :marker(label) = piece else continue
      if targets.find(label) is some(note) {
        used.add(note)
      } else {
        remarks.push(missing_note(line.number, label))
      }
    }
  }

  used
}

fn missing_note(line: Int, label: Str) -> Remark {
  new_label = links.missing_label(label)
  change = if new_label == label { "" } else { ", and is now [^{new_label}]" }
  Remark { line, message: "marker [^{label}] has no note{change}" }
}

pub fn renumber(file: Str) -> Outcome {
  parts = manuscript.read(file)
  targets = Links(parts.notes)
  contents = parts.notes.map(note => notes.read(note.lines.map(line => line.text).join("")))
  var remarks = List<Remark>()
  used = follow_markers(parts.blocks, targets, edit remarks)
  var order = used.keys()
  for index in 0..contents.size {
    if not used.has(index) { order.push(index) }
  }

  plan = numbering.number(order.map(index => {
    Note { ..contents[index], may_combine: contents[index].may_combine and used.has(index) }
  }))

  var numbers = Map<Size, Int>(), printed = List<Text>()
  for position, index in order {
    note = parts.notes[index]
    number = plan.numbers[position]
    numbers[index] = number
    line = note.line_number()
    holder = order[plan.entries[number - 1].note]
    if holder != index {
      message = "combined [^{note.label}] with [^{parts.notes[holder].label}], now [^{number}]"
      remarks.push(Remark { line, message, needs_attention: false })
      continue
    }

    printed.push("{note.indent}[^{number}]:{contents[index].written}")
    if not used.has(index) {
      remarks.push(Remark {
        line,
        message: "note [^{note.label}] is unused, and is kept as [^{number}]",
      })
    }
  }

  var writer = Writer(parts.style)
  writer.add_section(parts.blocks, printed, label => {
    if targets.find(label) is some(note) { "{numbers[note]}" } else { links.missing_label(label) }
  })

  remarks.sort_by(remark => remark.line)
  Outcome { text: writer.finish(), remarks }
}
