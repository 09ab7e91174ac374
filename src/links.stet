// Works out which note a marker or a reference leads to.
import ./lines { Line }
import ./manuscript { Manuscript, Note }
import ./markers

// A marker that could lead to either of two notes. To pick one might credit the wrong source.
pub data Ambiguous { label: Text, first_line: Int, second_line: Int, is_reference: Bool = false }

pub type Links {
  pub readonly notes: [Note],
  pub readonly restarts: Bool,
  in_chapter: Map<(Int, Text), List<Size>>,
  // The notes that a marker in another chapter may lead to.
  in_book: Map<Text, List<Size>>,
}
  claim @restarts == labels_restart(@notes)
  claim is_by_chapter(@in_chapter, @notes)
  claim is_by_label(@in_book, @notes)
  claim labels_restart(@notes) or has_all(@in_book, @notes)

spec fn is_by_chapter(found: Map<(Int, Text), List<Size>>, notes: [Note]) -> Bool {
  (every key, list in found {
    list.size > 0 and every at in list {
      at < notes.size and notes[at].chapter() == key.0 and notes[at].label == key.1
    }
  })
    and every at, note in notes {
      found.get((note.chapter(), note.label)) is some(list) and list.has(at)
    }
}

spec fn is_by_label(found: Map<Text, List<Size>>, notes: [Note]) -> Bool {
  every label, list in found {
    every at in list { at < notes.size and notes[at].label == label }
  }
}

spec fn has_all(found: Map<Text, List<Size>>, notes: [Note]) -> Bool {
  every at, note in notes { found.get(note.label) is some(list) and list.has(at) }
}

// Two chapters have a note with the same label.
pub spec fn labels_restart(notes: [Note]) -> Bool {
  any one in notes {
    any other in notes {
      one.label == other.label and one.chapter() != other.chapter()
    }
  }
}

fn find_restart(notes: [Note]) -> Bool {
  claim result == labels_restart(notes)

  var chapters = Map<Text, Int>()
  for at, note in notes {
    invariant every earlier in notes[..at] { chapters.get(earlier.label) == earlier.chapter() }
    invariant every label, chapter in chapters {
      any earlier in notes[..at] { earlier.label == label and earlier.chapter() == chapter }
    }

    if chapters.get_or_insert(note.label, note.chapter()) != note.chapter() { return true }
  }

  false
}

// Returns the chapter and the label of each marker.
fn markers_by_chapter(parts: Manuscript) -> Set<(Int, Text)> {
  var found = Set<(Int, Text)>()
  for block in parts.blocks {
    :prose(line) = block else continue
    for label in line.labels() { found.add((line.chapter, label)) }
  }

  for note in parts.notes {
    for line in note.lines {
      for label in line.labels() { found.add((line.chapter, label)) }
    }
  }

  found
}

pub fn Links.new(parts: Manuscript) -> Links {
  claim result.notes == parts.notes

  var in_chapter = Map<(Int, Text), List<Size>>(), in_book = Map<Text, List<Size>>()
  for index, note in parts.notes {
    invariant is_by_chapter(in_chapter, parts.notes[..index])

    in_chapter.get_or_insert((note.chapter(), note.label), []).push(index)
  }

  // If labels start again in each chapter, then one chapter's [^3] isn't the note that another
  // chapter has lost.
  restarts = find_restart(parts.notes)
  spoken_for = if restarts { markers_by_chapter(parts) } else { Set<(Int, Text)>() }
  for index, note in parts.notes {
    invariant is_by_label(in_book, parts.notes)
    invariant restarts or has_all(in_book, parts.notes[..index])

    if not spoken_for.has((note.chapter(), note.label)) {
      in_book.get_or_insert(note.label, []).push(index)
    }
  }

  Links { notes: parts.notes, restarts, in_chapter, in_book }
}

// Returns the notes that a marker could lead to. Those in its own chapter come first.
pub fn Links.candidates(self, chapter: Int, label: Str) -> [Size] {
  claim every at in result { at < @notes.size and @notes[at].label == label }

  // If its own chapter has a note with its label, it can lead to that one and to no other
  // chapter's.
  claim every at, note in @notes {
    if note.label == label and note.chapter() == chapter {
      result.has(at) and every other in result { @notes[other].chapter() == chapter }
    }
  }

  // Unless labels start again, no note with its label is overlooked.
  claim labels_restart(@notes) or every at, note in @notes { note.label != label or result.has(at) }

  if @in_chapter.get((chapter, label)) is some(own) { return own }
  if @in_book.get(label) is some(others) { others } else { [] }
}

pub fn Links.ambiguous(self, label: Str, candidates: [Size]) -> Ambiguous {
  Ambiguous {
    label,
    first_line: @notes[candidates[0]].line_number(),
    second_line: @notes[candidates[1]].line_number(),
  }
}

// Returns the position of a marker's note.
pub fn Links.find(self, chapter: Int, label: Str) -> Size? {
  candidates = @candidates(chapter, label)
  if candidates.size > 1 { fail @ambiguous(label, candidates) }
  candidates.first()
}

// The label for a marker that has no note. It's never a number, which some note might now have.
pub fn missing_label(label: Str) -> Text {
  claim any byte in result.bytes { not byte.is_digit() }
  claim result.ends_with(label)

  if label.bytes.all(byte => byte.is_digit()) { "missing-{label}" } else { label }
}

// Notes can have markers in them too. Notes are compared and copied, so while they're worked on,
// each such marker is a link that doesn't depend on labels: the position of its note, between two
// zero bytes. A file has no zero bytes of its own.
pub fn Links.linked_text(self, note: Note, on_marker: fn(Line, Str)) -> Text {
  var text = ""
  for line in note.lines {
    for piece in line.pieces() {
      match piece {
        :words(words) => text.add(words)
        :marker(label) => {
          on_marker(line, label)
          if @find(line.chapter, label) is some(target) {
            text.add("\0{target}\0")
          } else {
            text.add("[^{missing_label(label)}]")
          }
        }
      }
    }
  }

  text
}

// Where a reference's label leads. One that has no note holds its old label.
pub type Target = note(Size) | missing(Str)

// A reference's label is a link too, which begins with a letter.
pub fn reference_link(target: Target) -> Text {
  match target {
    :note(note) => "\0r{note}\0"
    :missing(label) => "\0m{label}\0"
  }
}

// `link` is what stands between two zero bytes.
pub fn is_reference(link: [u8]) -> Bool { link.first() is some('r' | 'm') }

// Returns where a reference's link ends. `start` mustn't be inside a link.
pub fn reference_end(linked: [u8], start: Int) -> Int? {
  if linked.get(start) != 0 or not is_reference(linked[start + 1..]) { return none }
  start + (try linked[start + 1..].find(0)) + 2
}

// Returns none for a label that isn't a link.
pub fn referred_to(label: Str) -> Target? {
  target_in((try label.strip_prefix("\0")).trim_suffix("\0"))
}

fn target_in(link: Str) -> Target {
  if link[0] == 'r' { :note(target_of(link[1..])) } else { :missing(link[1..]) }
}

pub fn has_reference(linked: [u8]) -> Bool {
  var is_link = false
  for part in linked.split(0) {
    if is_link and is_reference(part) { return true }
    is_link = not is_link
  }

  false
}

// Whether it ends with parentheses that have a reference, as "Smith (n 1)" does.
pub fn ends_with_reference(linked: [u8]) -> Bool {
  inside = linked.strip_suffix(")") else return false
  open = inside.find_last_where(byte => byte is '(' | ')') else return false
  has_reference(inside[open..])
}

// Turns references' links back into labels.
pub fn with_references(linked: Str, label: fn(Target) -> Text) -> Text {
  var text = ""
  for index, part in linked.split(0).list() {
    if index % 2 == 0 {
      text.add(part)
    } else {
      text.add(if is_reference(part) { label(target_in(part)) } else { "\0{part}\0" })
    }
  }

  text
}

fn target_of(link: Str) -> Size { Size(link.to_int() else panic("a link holds a position")) }

// Returns where the markers lead. A reference isn't an appearance.
pub fn targets_in(linked: Str) -> List<Size> {
  var targets = List<Size>()
  for index, part in linked.split(0).list() {
    if index % 2 == 1 and not is_reference(part) { targets.push(target_of(part)) }
  }

  targets
}

// Leaves out the markers, whether they're links or have no note.
pub fn without_markers(linked: Str) -> Text {
  var text = ""
  for index, part in linked.split(0).list() {
    if index % 2 == 1 {
      if is_reference(part) { text.add("\0{part}\0") }
      continue
    }

    for piece in markers.split(part) {
      if piece is :words(words) { text.add(words) }
    }
  }

  text
}

// Turns links back into markers, given the new number of each note.
pub fn with_markers(linked: Str, numbers: Map<Size, Int>) -> Text {
  var text = ""
  for index, part in linked.split(0).list() {
    if index % 2 == 1 { text.add("[^{numbers[target_of(part)]}]") } else { text.add(part) }
  }

  text
}
