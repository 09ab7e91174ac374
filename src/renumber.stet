// The whole job, from the text of a file to its new text and what the writer should be told.
import ./chapters
import ./layout { Writer }
import ./lines { Line }
import ./linked_text { Target }
import ./links { Links }
import ./manuscript { Block, Manuscript }
import ./notes { Note }
import ./numbering { Entry }
import ./passages { Passage }
import ./plans { Plan }
import ./references
import ./repointing { Home, Numbers }
import ./scanning { one_line }

part sections, referring

pub data Settings {
  per_chapter: Bool = false,
  chapter_level: chapters.Level = 1,
  references: Bool = false,
}

// A message to the writer about a `line` of the input. It's a warning if it needs attention.
pub data Notice { line: Int, message: Text, needs_attention: Bool = true }
pub data Outcome { text: Text, notices: List<Notice> }

// A note is known by its position in the old order, which is the same in `parts` and in `notes`.
// `inner` has, for each note, the notes that its own markers lead to.
type Draft { parts: read Manuscript, links: Links, notes: List<Note>, inner: List<List<Size>> }
  claim @links.notes == @parts.notes
  claim @notes.size == @parts.notes.size and @inner.size == @notes.size

// What has a label, which only decides how a warning is worded.
type Pointer = marker | reference

fn Pointer.named(self, label: Str) -> Text {
  match self {
    :marker => "marker [^{label}]"
    :reference => "the reference to note {label}"
  }
}

fn missing_note(pointer: Pointer, line: Int, label: Str) -> Notice {
  claim result.needs_attention and result.line == line
  claim if pointer == :marker { result.message.starts_with("marker [^{label}] has no note") }

  new_label = links.missing_label(label)
  change: Text = match pointer {
    _ if new_label == label => ""
    :marker => ", and is now [^{new_label}]"
    :reference => ", and is now to {new_label}"
  }

  Notice { line, message: "{pointer.named(label)} has no note{change}" }
}

fn other_chapter(name: Str, line: Int, note: manuscript.Note) -> Notice {
  link = "{name} leads to the note on line {note.line_number()},"
  Notice { line, message: "{link} in another chapter: check that it's its own" }
}

// It has a note, which is in its own chapter if labels start again.
spec fn finds_own_note(marker: Marker, targets: Links) -> Bool {
  targets.candidates(marker.chapter, marker.label).first() is some(index)
    and targets.notes.get(index) is some(note)
    and (not targets.restarts or note.chapter() == marker.chapter)
}

// If labels start again, another chapter's note may be one whose text has moved, or may only share
// its label with one that's lost.
fn warning_for(marker: Marker, targets: Links, pointer: Pointer = :marker) -> Notice? {
  claim (result is none) == finds_own_note(marker, targets)
  claim if result is some(warning) { warning.needs_attention and warning.line == marker.line }
  claim if pointer == :marker and result is some(warning) {
    if targets.candidates(marker.chapter, marker.label).first() is some(index) {
      line = targets.notes[index].line_number()
      warning.message.starts_with("marker [^{marker.label}] leads to the note on line {line},")
    } else {
      warning.message.starts_with("marker [^{marker.label}] has no note")
    }
  }

  index = targets.candidates(marker.chapter, marker.label).first()
    else return missing_note(pointer, marker.line, marker.label)
  note = targets.notes[index]
  if targets.restarts and note.chapter() != marker.chapter {
    other_chapter(pointer.named(marker.label), marker.line, note)
  } else {
    none
  }
}

fn Draft.new(parts: Manuscript, links_references: Bool, edit notices: List<Notice>) -> Draft {
  claim if succeeds {
    identical(result.parts, parts) and notes.are_resolved(result.notes)
  }

  claim if succeeds {
    every at, note in result.notes { result.inner[at] == linked_text.targets_in(note.spelled) }
  }

  targets = Links(parts)
  var texts = List<Text>()
  for note in parts.notes {
    text = targets.link_markers(note, (line, label) => {
      marker = Marker { line: line.number, chapter: line.chapter, label }
      if warning_for(marker, targets) is some(warning) { notices.push(warning) }
    })

    texts.push(if links_references { link_note(note, text, targets, edit notices) } else { text })
  }

  all = notes.read_all(texts, links_references)
  inner = all.map(note => linked_text.targets_in(note.spelled))
  Draft { parts, links: targets, notes: all, inner }
}

fn Draft.new_label(self, chapter: Int, label: Str, plan: Plan) -> Text {
  claim if @links.candidates(chapter, label).first() is some(note) {
    plan.numbers.get(note) is some(number) and result == "{number}"
  } else {
    result.ends_with(label) and any byte in result.bytes { not byte.is_digit() }
  }

  note = @links.candidates(chapter, label).first() else return links.missing_label(label)
  "{plan.numbers[note]}"
}

// There's a warning at the note's line if it's in doubt, or is spelled out with a source, a date or
// a page that is.
spec fn Draft.warns_of_doubt(self, entry: Entry, notices: [Notice]) -> Bool {
  note = @notes.get(entry.note) else return false
  is_guess = note.lean is not none and not note.guesses.is_empty() and not entry.keeps_ibid
  (note.doubt is none and not is_guess) or any notice in notices {
    notice.needs_attention and notice.line == @parts.notes[entry.note].line_number()
  }
}

spec fn Draft.warns_of_doubts(self, section: Section, notices: [Notice]) -> Bool {
  every entry in section.plan.printed { @warns_of_doubt(entry, notices) }
}

// Turns a note's links back into references and markers.
fn with_labels(linked: Str, numbers: Numbers, own: Size) -> Text {
  claim linked_text.has_reference(linked)
    or result == linked_text.with_markers(linked, numbers.here)

  if not linked_text.has_reference(linked) { return linked_text.with_markers(linked, numbers.here) }
  linked_text.with_markers(repointing.rewrite(linked, numbers, own).text, numbers.here)
}

fn Draft.wording(self, entry: Entry, numbers: Numbers) -> Text {
  claim if entry.keeps_ibid {
    result == with_labels(@notes[entry.note].written, numbers, entry.note)
  }

  claim entry.keeps_ibid or result == with_labels(@notes[entry.note].spelled, numbers, entry.note)

  note = @notes[entry.note]
  with_labels(if entry.keeps_ibid { note.written } else { note.spelled }, numbers, entry.note)
}

// Turns references' links back into the labels that they had in the file.
fn Draft.with_old_labels(self, linked: Str) -> Text {
  linked_text.with_references(linked, target => match target {
    :note(index) => "{@parts.notes[index].label}"
    :missing(label) => "{label}"
  })
}

// Returns the note as it's printed, and adds a notice of anything but its new number.
fn Draft.print_note(self, entry: Entry, numbers: Numbers, edit notices: List<Notice>) -> Text {
  claim (old notices).is_prefix_of(notices) and @warns_of_doubt(entry, notices)
  claim result
    == "{@parts.notes[entry.note].indent}[^{numbers.here[entry.note]}]:{@wording(entry, numbers)}"

  Entry { note: index, keeps_ibid } = entry
  original = @parts.notes[index]
  note = @notes[index]
  line = original.line_number()
  name = "note [^{original.label}], now [^{numbers.here[index]}],"
  text = @wording(entry, numbers)
  if note.lean is not none and not keeps_ibid {
    checks = note.to_check().map(guess => @with_old_labels(guess.subject()))
    advice: Text = if checks.is_empty() { "" } else { ", but check {checks.join(" and ")}" }
    message = "{name} is spelled out{advice}: {one_line(text)}"
    notices.push(Notice { line, message, needs_attention: not checks.is_empty() })
  }

  if note.doubt is some(doubt) {
    notices.push(Notice { line, message: "{name} {doubt.message}" })
  }

  "{original.indent}[^{numbers.here[index]}]:{text}"
}

fn unused_note(note: manuscript.Note, number: Int) -> Notice {
  claim result.needs_attention
    and result.line == note.line_number()
    and result.message.starts_with("note [^{note.label}] is unused")

  message = "note [^{note.label}] is unused, and is kept as [^{number}]"
  Notice { line: note.line_number(), message }
}

spec fn warns(notices: [Notice], line: Int, words: [u8]) -> Bool {
  any notice in notices {
    notice.needs_attention and notice.line == line and notice.message.bytes.starts_with(words)
  }
}

// Each note that has another's number is listed at its line, with its label, and not as a warning.
spec fn Draft.tells_of_combined(self, plan: Plan, notices: [Notice]) -> Bool {
  every index, number in plan.numbers {
    plan.printed.get(number - 1)?.note == index
      or (@parts.notes.get(index) is some(note) and any notice in notices {
        not notice.needs_attention
          and notice.line == note.line_number()
          and notice.message.bytes.starts_with("combined [^{note.label}] with".bytes)
      })
  }
}

// There's a warning, at its line and with its label, for each marker without a note and each unused
// note. If labels start again, there's one for each marker whose note is in another chapter.
spec fn Draft.is_listed(self, section: Section, notices: [Notice]) -> Bool {
  (every marker in section.markers {
    if @note_for(marker) is some(index) {
      @parts.notes.get(index) is some(note)
        and if links.labels_restart(@parts.notes) and note.chapter() != marker.chapter {
          warns(
            notices,
            marker.line,
            "marker [^{marker.label}] leads to the note on line {note.line_number()},".bytes,
          )
        }
    } else {
      warns(notices, marker.line, "marker [^{marker.label}] has no note".bytes)
    }
  })
    and every index in section.plan.unused {
      @parts.notes.get(index) is some(note)
        and warns(notices, note.line_number(), "note [^{note.label}] is unused".bytes)
    }
}

// Lists the markers that may have lost their notes, and the notes that were combined or are unused.
fn Draft.list_section(self, section: Section, edit notices: List<Notice>) {
  claim (old notices).is_prefix_of(notices)
  claim @is_listed(section, notices)
  claim @tells_of_combined(section.plan, notices)

  for marker in section.markers {
    if warning_for(marker, @links) is some(warning) { notices.push(warning) }
  }

  plan = section.plan
  for index, number in plan.numbers {
    twin = plan.printed[number - 1].note
    if twin == index { continue }
    note = @parts.notes[index]
    message = "combined [^{note.label}] with [^{@parts.notes[twin].label}], now [^{number}]"
    notices.push(Notice { line: note.line_number(), message, needs_attention: false })
    if @notes[index].may_gain_page(@notes[twin]) {
      doubt = "note [^{note.label}], now [^{number}], is combined, but check its page"
      notices.push(Notice { line: note.line_number(), message: doubt })
    }
  }

  for index in plan.unused {
    notices.push(unused_note(@parts.notes[index], plan.numbers[index]))
  }
}

fn Draft.write_section(
  self,
  edit writer: Writer,
  section: Section,
  repointed: Repointed,
  edit notices: List<Notice>,
) {
  proved require section.plan.has_no_gaps()
  claim (old notices).is_prefix_of(notices)
  claim @warns_of_doubts(section, notices)

  // The writer gets this section's blocks, and its notes labeled from 1. A note keeps its words,
  // but for an ibid. that the plan doesn't keep.
  spec its_numbers = Numbers { here: section.plan.numbers, homes: repointed.homes }
  claim Writer.add_section.calls.size == 1
  claim before Writer.add_section(_, blocks, texts, _) {
    blocks == section.blocks
      and texts.size == section.plan.printed.size
      and every at, entry in section.plan.printed {
        texts[at] == "{@parts.notes[entry.note].indent}[^{at + 1}]:{@wording(entry, its_numbers)}"
      }
  }

  plan = section.plan
  numbers = Numbers { here: plan.numbers, homes: repointed.homes }
  var printed = List<Text>()
  for entry in plan.printed { printed.push(@print_note(entry, numbers, edit notices)) }

  writer.add_section(section.blocks, printed, line => {
    text = if repointed.prose.get(line.number) is some(changed) { changed[..] } else { line.text }
    Line { ..line, text }.relabeled(label => @new_label(line.chapter, label, plan))
  })
}

pub fn renumber(file: Str, settings: Settings = Settings {}) -> Outcome {
  require not file.has(0)  // linked_text.stet needs those for itself.
  claim if succeeds {
    any Draft.sections(draft, per_chapter) returned sections {
      per_chapter == settings.per_chapter
        and every section in sections {
          draft.is_listed(section, result.notices)
            and draft.warns_of_doubts(section, result.notices)
            and draft.tells_of_combined(section.plan, result.notices)
        }
        and Draft.write_section.calls.size == sections.size
    }
  }

  // A file is refused if backticks may hide the marker of a note that's unused.
  claim if succeeds {
    any Draft.sections(draft, _) returned sections {
      every section in sections { not draft.hides_marker(section) }
    }
  }

  // Each section is written in turn.
  claim before Draft.write_section(_, _, section, _, _) {
    any Draft.sections(_, _) returned sections {
      sections.get(Draft.write_section.calls.size) is some(next) and identical(next, section)
    }
  }

  parts = manuscript.read(file, settings.chapter_level)
  var notices = List<Notice>(), writer = Writer(parts.style)
  draft = Draft(parts, settings.references, edit notices)
  sections = draft.sections(settings.per_chapter)
  draft.check_hidden_markers(sections)
  repointed = if settings.references { draft.repoint(sections, edit notices) } else { Repointed {} }
  for at, section in sections {
    invariant every done in sections[..at] {
      draft.is_listed(done, notices)
        and draft.warns_of_doubts(done, notices)
        and draft.tells_of_combined(done.plan, notices)
    }

    invariant Draft.write_section.calls.size == at

    draft.write_section(edit writer, section, repointed, edit notices)
    draft.list_section(section, edit notices)
  }

  if settings.per_chapter and sections.count(section => not section.plan.used.is_empty()) == 1 {
    message = "the markers are all in one chapter: if they shouldn't be, try --chapter-level"
    notices.push(Notice { line: 1, message, needs_attention: false })
  }

  text = writer.finish()
  note_count = sections.sum(section => section.plan.printed.size)
  layout.check_fences(parts, text, note_count, settings.chapter_level)
  notices.sort_by(notice => notice.line)
  Outcome { text, notices }
}
