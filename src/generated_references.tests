// Checks references on generated books, by reading each one before and after as a person would. The
// reader here is written from the owner's words, and shares nothing with the program.
import ./renumber { Settings, renumber }

type Label = Int where 1 <= it <= 7
data Pointer { first: Label, last: Label?, word: Word }
type Word = plain | above | below

// A note names one of a few works, so that some are combined, or else it has a reference.
type Work = Int where 1 <= it <= 3
type Drawn = full(Work) | refers(Pointer)
type DrawnNotes = List<Drawn> where 5 <= it.size <= 7
type Event = marker(Label) | two_markers(Label, Label) | pointer(Pointer) | chapter

fn Pointer.wording(self) -> Text {
  labels = if @last is some(last) { "nn {@first}–{last}" } else { "n {@first}" }
  if @word == :plain { "({labels})" } else { "({@word.name} {labels})" }
}

fn name_of(drawn: [Drawn], label: Int) -> Text {
  if drawn[label - 1] is :full(work) { "Work{work}" } else { "Note{label}" }
}

fn book_of(drawn: [Drawn], events: [Event]) -> Text {
  var book = ""
  for index, event in events {
    book.add(match event {
      :marker(label) => "a[^{label}]\n"
      :two_markers(one, other) => "a[^{one}][^{other}]\n"
      :pointer(pointer) => "Prose{index} says {pointer.wording()}\n"
      :chapter => "# Heading\n"
    })
  }

  for index, note in drawn {
    words: Text = if note is :refers(pointer) { " says {pointer.wording()}" } else { "" }
    book.add("\n[^{index + 1}]: {name_of(drawn, index + 1)}{words}")
  }

  book + "\n"
}

fn markers_in(chapter: Str) -> List<Int> {
  chapter.split_text("[^")[1..]
    .filter(rest => not rest.contains("]:"))
    .filter_map(rest => rest.cut(']').0.to_int())
}

// Returns each chapter's new numbers by old label, as its markers show them. Unused notes come
// last.
fn numbers_by_label(before: [Str], after: [Str], count: Int) -> List<Map<Int, Int>> {
  var found = List<Map<Int, Int>>()
  for at, chapter in before {
    numbers = markers_in(after[at])
    labels = markers_in(chapter).filter(label => label <= count)
    found.push(Map.of_pairs(List.filled_by(labels.size, index => (labels[index], numbers[index]))))
  }

  var number = after[after.size - 1].count("]:")
  for label in reverse 1..count + 1 {
    if found.any(numbers => numbers.has(label)) { continue }
    found[found.size - 1][label] = number
    number -= 1
  }

  found
}

// Reads a list such as "1, 3–4", which has to ascend, with a gap after each run.
fn numbers_in(labels: Str) -> List<Int> {
  var numbers = List<Int>()
  for run in labels.split_text(", ") {
    ends = run.split_text("–").map(end => end.to_int() else panic("it's a number"))
    expect ends.size == 1 or ends[0] < ends[1]
    expect numbers.all(earlier => earlier + 1 < ends[0])
    for number in ends[0]..=ends[ends.size - 1] { numbers.push(number) }
  }

  numbers
}

// The new numbers in a reference's own chapter, and in each chapter.
data Printed { here: Map<Int, Int>, chapters: List<Map<Int, Int>> }

fn Printed.label_for(self, label: Int) -> Text {
  if @here.get(label) is some(number) { return "{number}" }
  home = @chapters.first_where(numbers => numbers.has(label)) else return "missing-{label}"
  "elsewhere-{home[label]}"
}

// Checks the line that now has a reference, and returns whether it calls for a warning. `own` is
// the old label of its note.
fn check_pointer(line: Str, pointer: Pointer, own: Int?, drawn: [Drawn], printed: Printed) -> Bool {
  (lead, rest) = line.trim_suffix(")").cut_text("n ")
  labels = rest else panic("it has a reference")
  last = pointer.last else pointer.first
  is_whole = pointer.first <= last <= drawn.size
  meant = List.filled_by(drawn.size, at => at + 1).filter(label => {
    if is_whole { pointer.first <= label <= last } else { label == pointer.first or label == last }
  })

  numbers = meant.filter_map(label => printed.label_for(label).to_int())
  is_here = numbers.size == meant.size
  if is_whole and is_here {
    expect Set.of(numbers_in(labels)) == Set.of(numbers)
  } else {
    ends = [pointer.first, last].map(label => printed.label_for(label))
    expect labels == if pointer.last is none { ends[0] } else { ends.join("–") }
  }

  var word = pointer.word, needs_warning = not (is_whole and is_here)
  if own is some(label) and printed.label_for(label).to_int() is some(number) {
    is_back = numbers.any(other => other < number)
    is_forward = numbers.any(other => other > number)
    if word == :plain {
      needs_warning = needs_warning or meant.any(other => {
        other < label and printed.label_for(other).to_int() is some(now) and now > number
      })
    } else if is_back and is_forward {
      needs_warning = true
    } else if is_here and (is_back or is_forward) {
      word = if is_back { :above } else { :below }
    }
  }

  expect lead.contains(if word == :plain { "(" } else { word.name })
  needs_warning
}

test "every reference leads to the same notes, or there's a warning at its line" (
  drawn: DrawnNotes,
  events: List<Event>,
  per_chapter: Bool,
) {
  book = book_of(drawn, events)
  outcome = renumber(book, Settings { per_chapter, references: true })

  // Only the references differ from a run without the option.
  expect outcome.text.lines().map(line => line.cut('(').0)
    == renumber(book, Settings { per_chapter }).text.lines().map(line => line.cut('(').0)

  divider = if per_chapter { "# Heading" } else { "# Nothing" }
  texts = outcome.text.split_text(divider)
  chapters = numbers_by_label(book.split_text(divider), texts, drawn.size)
  var to_check = Set<Int>()
  for at, text in texts {
    printed = Printed { here: chapters[at], chapters }
    for line in text.lines() {
      (name, some(_)) = line.cut_text(" says ") else continue
      id = name[name.trim_end_chars(ascii_set("0123456789")).size..].to_int()
        else panic("it has one")
      if name.starts_with("Prose") {
        :pointer(pointer) = events[id] else panic("it had a reference")
        if check_pointer(line, pointer, none, drawn, printed) { to_check.add(id + 1) }
      } else {
        :refers(pointer) = drawn[id - 1] else panic("it had a reference")
        if check_pointer(line, pointer, id, drawn, printed) { to_check.add(events.size + 1 + id) }
      }
    }
  }

  warnings = outcome.notices.filter(
    notice => notice.needs_attention
      and not notice.message.contains("is unused")
      and not notice.message.starts_with("marker")
  )
  expect Set.of(warnings.map(notice => notice.line)) == to_check
}
