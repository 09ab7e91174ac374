// The whole job, from the text of a file to its new text and what the writer should be told.
import ./chapters
import ./citations
import ./layout { Writer }
import ./links { Links }
import ./manuscript { Block, Manuscript }
import ./notes { Note }
import ./plans { Plan }

pub data Settings { per_chapter: Bool = false, chapter_level: chapters.Level = 1 }

// `line` is a line of the input.
pub data Remark { line: Int, message: Text, needs_attention: Bool = true }
pub data Outcome { text: Text, remarks: List<Remark> }

// A note is known by its position in the old order, which is the same in `parts` and in `notes`.
// `inner` has, for each note, the notes that its own markers lead to.
type Draft { parts: read Manuscript, links: Links, notes: List<Note>, inner: List<List<Size>> }

fn missing_note(line: Int, label: Str) -> Remark {
  new_label = links.missing_label(label)
  change = if new_label == label { "" } else { ", and is now [^{new_label}]" }
  Remark { line, message: "marker [^{label}] has no note{change}" }
}

fn Draft.new(parts: Manuscript, edit remarks: List<Remark>) -> Draft {
  targets = Links(parts)
  var texts = List<Text>()
  for note in parts.notes {
    texts.push(targets.linked_text(note, (line, label) => remarks.push(missing_note(line, label))))
  }

  all = notes.read_all(texts)
  inner = all.map(note => links.targets_in(note.meaning))
  Draft { parts, links: targets, notes: all, inner }
}

// A marker in the prose.
data Marker { line: Int, chapter: Int, label: Str }

// Each section is numbered from 1, and has its own list of notes.
data Section { blocks: [Block], markers: List<Marker>, plan: Plan }

fn markers_in(blocks: [Block]) -> List<Marker> {
  var found = List<Marker>()
  for block in blocks {
    :prose(line) = block else continue
    for label in line.labels() {
      found.push(Marker { line: line.number, chapter: line.chapter, label })
    }
  }

  found
}

fn Draft.note_for(self, marker: Marker) -> Size? {
  @links.candidates(marker.chapter, marker.label).first()
}

// Returns the note that a marker leads to. There are several if a note was pasted twice, label and
// all, and those are sure to be combined.
fn Draft.follow(self, marker: Marker) -> [Size] {
  candidates = @links.candidates(marker.chapter, marker.label)
  are_copies = candidates.all(index => {
    note = @notes[index]
    note.may_combine and note.lean is none and note.meaning == @notes[candidates[0]].meaning
  })

  if candidates.size > 1 and not are_copies { fail @links.ambiguous(marker.label, candidates) }
  candidates
}

// Returns the note that each marker leads to, if it has one, and then any copies of those.
fn Draft.cited_by(self, markers: [Marker]) -> List<Size> {
  var cited = List<Size>(), copies = Set<Size>()
  for marker in markers {
    found = @follow(marker)
    cited.push(found.first() else continue)
    copies.extend(found[1..])
  }

  cited + copies.keys()
}

fn Draft.sections(self, per_chapter: Bool) -> List<Section> {
  blocks: List<[Block]> = if per_chapter { @parts.chapters() } else { [@parts.blocks[..]] }
  markers = blocks.map(section => markers_in(section))
  cited = markers.map(section => @cited_by(section))
  homes = @parts.notes.map(note => Size(if per_chapter { note.chapter() } else { 0 }))
  planned = plans.plan_book(@notes, @inner, cited, homes)
  List.filled_by(blocks.size, at => Section {
    blocks: blocks[at],
    markers: markers[at],
    plan: planned[at],
  })
}

fn Draft.new_label(self, chapter: Int, label: Str, plan: Plan) -> Text {
  note = @links.candidates(chapter, label).first() else return links.missing_label(label)
  "{plan.numbers[note]}"
}

// Returns the note as it's printed, and remarks on anything but its new number.
fn Draft.print_note(
  self,
  index: Size,
  keeps_ibid: Bool,
  numbers: Map<Size, Int>,
  edit remarks: List<Remark>,
) -> Text {
  original = @parts.notes[index]
  note = @notes[index]
  line = original.line_number()
  name = "note [^{original.label}], now [^{numbers[index]}],"
  text = links.with_markers(if keeps_ibid { note.written } else { note.spelled }, numbers)
  if note.lean is some(lean) and not keeps_ibid {
    advice = if note.has_unsettled_date {
      ", but check its date"
    } else if lean.may_have_two_pages() {
      ", but check its page"
    } else {
      ""
    }

    message = "{name} is spelled out{advice}: {citations.one_line(text)}"
    remarks.push(Remark { line, message, needs_attention: not advice.is_empty() })
  }

  if note.doubt is some(doubt) {
    remarks.push(Remark { line, message: "{name} {doubt.message}" })
  }

  "{original.indent}[^{numbers[index]}]:{text}"
}

fn unused_note(note: manuscript.Note, number: Int) -> Remark {
  message = "note [^{note.label}] is unused, and is kept as [^{number}]"
  Remark { line: note.line_number(), message }
}

// Lists the markers that have no note, and the notes that were combined or are unused.
fn Draft.list_section(self, section: Section, edit remarks: List<Remark>) {
  for marker in section.markers {
    if @note_for(marker) is none { remarks.push(missing_note(marker.line, marker.label)) }
  }

  plan = section.plan
  for index, number in plan.numbers {
    twin = plan.printed[number - 1].note
    if twin == index { continue }
    note = @parts.notes[index]
    message = "combined [^{note.label}] with [^{@parts.notes[twin].label}], now [^{number}]"
    remarks.push(Remark { line: note.line_number(), message, needs_attention: false })
  }

  for index in plan.unused {
    remarks.push(unused_note(@parts.notes[index], plan.numbers[index]))
  }
}

fn Draft.write_section(self, edit writer: Writer, section: Section, edit remarks: List<Remark>) {
  plan = section.plan
  var printed = List<Text>()
  for entry in plan.printed {
    printed.push(@print_note(entry.note, entry.keeps_ibid, plan.numbers, edit remarks))
  }

  writer.add_section(section.blocks, printed, (chapter, label) => @new_label(chapter, label, plan))
}

pub fn renumber(file: Str, settings: Settings = Settings {}) -> Outcome {
  require not file.has(0)

  parts = manuscript.read(file, settings.chapter_level)
  var remarks = List<Remark>(), writer = Writer(parts.style)
  draft = Draft(parts, edit remarks)
  sections = draft.sections(settings.per_chapter)
  for section in sections {
    draft.write_section(edit writer, section, edit remarks)
    draft.list_section(section, edit remarks)
  }

  if settings.per_chapter and sections.count(section => not section.plan.used.is_empty()) == 1 {
    message = "the markers are all in one chapter: if they shouldn't be, try --chapter-level"
    remarks.push(Remark { line: 1, message, needs_attention: false })
  }

  remarks.sort_by(remark => remark.line)
  Outcome { text: writer.finish(), remarks }
}
