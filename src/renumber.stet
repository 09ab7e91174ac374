// The whole job, from the text of a file to its new text and what the writer should be told.
import ./chapters
import ./citations
import ./layout { Writer }
import ./links { Links }
import ./manuscript { Block, Manuscript }
import ./notes { Note }
import ./numbering
import ./ordering

pub data Settings { per_chapter: Bool = false, chapter_level: chapters.Level = 1 }

// `line` is a line of the input.
pub data Remark { line: Int, message: Text, needs_attention: Bool = true }
pub data Outcome { text: Text, remarks: List<Remark> }

// A note is known by its position in the old order, which is the same in `parts` and in `notes`.
// `inner` has, for each note, the notes that its own markers lead to.
type Draft { parts: read Manuscript, links: Links, notes: List<Note>, inner: List<List<Size>> }

fn missing_note(line: Int, label: Str) -> Remark {
  new_label = links.missing_label(label)
  change = if new_label == label { "" } else { ", and is now [^{new_label}]" }
  Remark { line, message: "marker [^{label}] has no note{change}" }
}

fn Draft.new(parts: Manuscript, edit remarks: List<Remark>) -> Draft {
  targets = Links(parts)
  var texts = List<Text>()
  for note in parts.notes {
    texts.push(targets.linked_text(note, (line, label) => remarks.push(missing_note(line, label))))
  }

  all = notes.read_all(texts)
  inner = all.map(note => links.targets_in(note.meaning))
  Draft { parts, links: targets, notes: all, inner }
}

// Returns the note that a marker in the prose leads to. There are several if a note was pasted
// twice, label and all, and those are sure to be combined.
fn Draft.follow(self, chapter: Int, label: Str) -> List<Size> {
  candidates = @links.candidates(chapter, label)
  are_copies = candidates.all(index => {
    note = @notes[index]
    note.may_combine and note.lean is none and note.meaning == @notes[candidates[0]].meaning
  })

  if are_copies { return candidates }
  if @links.find(chapter, label) is some(note) { [note] } else { [] }
}

// Returns the notes that a reader of these blocks can get to, in order of first appearance.
fn Draft.used_notes(self, blocks: [Block], edit remarks: List<Remark>) -> List<Size> {
  var used = Set<Size>()
  for block in blocks {
    :prose(line) = block else continue
    for label in line.labels() {
      found = @follow(line.chapter, label)
      if found.is_empty() { remarks.push(missing_note(line.number, label)) }
      used.extend(found)
    }
  }

  ordering.reading_order(used.keys(), @inner)
}

// Returns the note as it's printed, and remarks on anything but its new number.
fn Draft.print_note(
  self,
  index: Size,
  keeps_ibid: Bool,
  numbers: Map<Size, Int>,
  edit remarks: List<Remark>,
) -> Text {
  original = @parts.notes[index]
  note = @notes[index]
  line = original.line_number()
  name = "note [^{original.label}], now [^{numbers[index]}],"
  text = links.with_markers(if keeps_ibid { note.written } else { note.spelled }, numbers)
  if note.lean is some(lean) and not keeps_ibid {
    advice = if note.has_unsettled_date {
      ", but check its date"
    } else if lean.may_have_two_pages() {
      ", but check its page"
    } else {
      ""
    }

    message = "{name} is spelled out{advice}: {citations.one_line(text)}"
    remarks.push(Remark { line, message, needs_attention: not advice.is_empty() })
  }

  if note.doubt is some(doubt) {
    remarks.push(Remark { line, message: "{name} {doubt.message}" })
  }

  "{original.indent}[^{numbers[index]}]:{text}"
}

// Numbers the used notes and then the unused ones, and writes the blocks with those notes.
fn Draft.write_section(
  self,
  edit writer: Writer,
  blocks: [Block],
  used: [Size],
  unused: Set<Size>,
  edit remarks: List<Remark>,
) {
  order = ordering.reading_order(used + unused.keys(), @inner)
  plan = numbering.number(order.map(index => {
    Note { ..@notes[index], may_combine: @notes[index].may_combine and not unused.has(index) }
  }))

  var numbers = Map<Size, Int>(), printed = List<Text>()
  for position, index in order { numbers[index] = plan.numbers[position] }
  for index, number in numbers {
    note = @parts.notes[index]
    line = note.line_number()
    entry = plan.entries[number - 1]
    if order[entry.note] != index {
      twin = @parts.notes[order[entry.note]]
      message = "combined [^{note.label}] with [^{twin.label}], now [^{number}]"
      remarks.push(Remark { line, message, needs_attention: false })
      continue
    }

    printed.push(@print_note(index, entry.keeps_ibid, numbers, edit remarks))
    if unused.has(index) {
      message = "note [^{note.label}] is unused, and is kept as [^{number}]"
      remarks.push(Remark { line, message })
    }
  }

  writer.add_section(blocks, printed, (chapter, label) => {
    if @follow(chapter, label).first() is some(note) {
      "{numbers[note]}"
    } else {
      links.missing_label(label)
    }
  })
}

pub fn renumber(file: Str, settings: Settings = Settings {}) -> Outcome {
  require not file.has(0)

  parts = manuscript.read(file, settings.chapter_level)
  var remarks = List<Remark>(), writer = Writer(parts.style)
  draft = Draft(parts, edit remarks)

  // Each section is numbered from 1, and has its own list of notes.
  sections: List<[Block]> = if settings.per_chapter { parts.chapters() } else { [parts.blocks[..]] }
  used = sections.map(blocks => draft.used_notes(blocks, edit remarks))
  used_anywhere = Set.of(used.flat_map(section => section))
  var unused = List.filled(sections.size, Set<Size>())
  for index, note in parts.notes {
    section = if settings.per_chapter { note.chapter() } else { 0 }
    if not used_anywhere.has(index) { unused[section].add(index) }
  }

  for section, blocks in sections {
    draft.write_section(edit writer, blocks, used[section], unused[section], edit remarks)
  }

  if settings.per_chapter and used.count(section => not section.is_empty()) == 1 {
    message = "the markers are all in one chapter: if they shouldn't be, try --chapter-level"
    remarks.push(Remark { line: 1, message, needs_attention: false })
  }

  remarks.sort_by(remark => remark.line)
  Outcome { text: writer.finish(), remarks }
}
