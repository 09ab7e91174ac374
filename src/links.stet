// Works out which note a marker or a reference leads to.
import ./lines { Line }
import ./linked_text
import ./manuscript { Manuscript, Note }

// A marker that could lead to either of two notes. To pick one might credit the wrong source.
pub data Ambiguous { label: Text, first_line: Int, second_line: Int, is_reference: Bool = false }

pub type Links {
  pub readonly notes: [Note],
  pub readonly restarts: Bool,
  in_chapter: Map<(Int, Text), List<Size>>,
  // The notes that a marker in another chapter may lead to.
  in_book: Map<Text, List<Size>>,
}
  claim @restarts == labels_restart(@notes)
  claim is_by_chapter(@in_chapter, @notes)
  claim is_by_label(@in_book, @notes)
  claim labels_restart(@notes) or has_all(@in_book, @notes)

spec fn is_by_chapter(found: Map<(Int, Text), List<Size>>, notes: [Note]) -> Bool {
  (every key, list in found {
    list.size > 0 and every at in list {
      at < notes.size and notes[at].chapter() == key.0 and notes[at].label == key.1
    }
  })
    and every at, note in notes {
      found.get((note.chapter(), note.label)) is some(list) and list.has(at)
    }
}

spec fn is_by_label(found: Map<Text, List<Size>>, notes: [Note]) -> Bool {
  every label, list in found {
    every at in list { at < notes.size and notes[at].label == label }
  }
}

spec fn has_all(found: Map<Text, List<Size>>, notes: [Note]) -> Bool {
  every at, note in notes { found.get(note.label) is some(list) and list.has(at) }
}

// Two chapters have a note with the same label.
pub spec fn labels_restart(notes: [Note]) -> Bool {
  any one in notes {
    any other in notes {
      one.label == other.label and one.chapter() != other.chapter()
    }
  }
}

fn find_restart(notes: [Note]) -> Bool {
  claim result == labels_restart(notes)

  var chapters = Map<Text, Int>()
  for at, note in notes {
    invariant every earlier in notes[..at] { chapters.get(earlier.label) == earlier.chapter() }
    invariant every label, chapter in chapters {
      any earlier in notes[..at] { earlier.label == label and earlier.chapter() == chapter }
    }

    if chapters.get_or_insert(note.label, note.chapter()) != note.chapter() { return true }
  }

  false
}

// Returns the chapter and the label of each marker.
fn markers_by_chapter(parts: Manuscript) -> Set<(Int, Text)> {
  var found = Set<(Int, Text)>()
  for block in parts.blocks {
    :prose(line) = block else continue
    for label in line.labels() { found.add((line.chapter, label)) }
  }

  for note in parts.notes {
    for line in note.lines {
      for label in line.labels() { found.add((line.chapter, label)) }
    }
  }

  found
}

pub fn Links.new(parts: Manuscript) -> Links {
  claim result.notes == parts.notes

  var in_chapter = Map<(Int, Text), List<Size>>(), in_book = Map<Text, List<Size>>()
  for index, note in parts.notes {
    invariant is_by_chapter(in_chapter, parts.notes[..index])

    in_chapter.get_or_insert((note.chapter(), note.label), []).push(index)
  }

  // If labels start again in each chapter, then one chapter's [^3] isn't the note that another
  // chapter has lost.
  restarts = find_restart(parts.notes)
  spoken_for = if restarts { markers_by_chapter(parts) } else { Set<(Int, Text)>() }
  for index, note in parts.notes {
    invariant is_by_label(in_book, parts.notes)
    invariant restarts or has_all(in_book, parts.notes[..index])

    if not spoken_for.has((note.chapter(), note.label)) {
      in_book.get_or_insert(note.label, []).push(index)
    }
  }

  Links { notes: parts.notes, restarts, in_chapter, in_book }
}

// Returns the notes that a marker could lead to. Those in its own chapter come first.
pub fn Links.candidates(self, chapter: Int, label: Str) -> [Size] {
  claim every at in result { at < @notes.size and @notes[at].label == label }

  // If its own chapter has a note with its label, it can lead to that one and to no other
  // chapter's.
  claim every at, note in @notes {
    if note.label == label and note.chapter() == chapter {
      result.has(at) and every other in result { @notes[other].chapter() == chapter }
    }
  }

  // Unless labels start again, no note with its label is overlooked.
  claim labels_restart(@notes) or every at, note in @notes { note.label != label or result.has(at) }

  if @in_chapter.get((chapter, label)) is some(own) { return own }
  if @in_book.get(label) is some(others) { others } else { [] }
}

pub fn Links.ambiguous(self, label: Str, candidates: [Size]) -> Ambiguous {
  Ambiguous {
    label,
    first_line: @notes[candidates[0]].line_number(),
    second_line: @notes[candidates[1]].line_number(),
  }
}

// Returns the position of a marker's note.
pub fn Links.find(self, chapter: Int, label: Str) -> Size? {
  candidates = @candidates(chapter, label)
  if candidates.size > 1 { fail @ambiguous(label, candidates) }
  candidates.first()
}

// The label for a marker that has no note. It's never a number, which some note might now have.
pub fn missing_label(label: Str) -> Text {
  claim any byte in result.bytes { not byte.is_digit() }
  claim result.ends_with(label)

  if label.bytes.all(byte => byte.is_digit()) { "missing-{label}" } else { label }
}

// Returns a note's text, with a link (linked_text.stet) for each marker in it that has a note.
pub fn Links.link_markers(self, note: Note, on_marker: fn(Line, Str)) -> Text {
  var text = ""
  for line in note.lines {
    for piece in line.pieces() {
      match piece {
        :words(words) => text.add(words)
        :marker(label) => {
          on_marker(line, label)
          if @find(line.chapter, label) is some(target) {
            text.add(linked_text.marker_link(target))
          } else {
            text.add("[^{missing_label(label)}]")
          }
        }
      }
    }
  }

  text
}
