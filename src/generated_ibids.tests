// Checks the rules on generated books that have ibids, chapters, unused notes and markers without a
// note, by reading each one before and after as a person would. The reader here is written from the
// spec, and shares nothing with the program.
import ./renumber { Settings, renumber }

type Author = smith | jones
type Page = Int where 1 <= it <= 2
type Kind = full(Author, Page) | ibid | ibid_at(Page) | two_sources(Page)
type Label = Int where 1 <= it <= 9
type Event = marker(Label) | chapter
type Kinds = List<Kind> where it.size <= 8

table wording(kind: Kind) -> Text {
  :full(author, page) => "{author.name.upper_ascii()}, p. {page}."
  :ibid               => "Ibid."
  :ibid_at(page)      => "Ibid., p. {page}."
  :two_sources(page)  => "SMITH, p. {page}; JONES, p. 1."
}

// The labels count down, so that their order isn't the order of the notes.
fn book_of(kinds: [Kind], events: [Event]) -> Text {
  var book = "Start\n"
  for index, event in events {
    book.add(match event {
      :marker(label) => "word{index} [^{label}]\n"
      :chapter => "\n# Heading\n"
    })
  }

  book.add("\n")
  for index, kind in kinds { book.add("[^{kinds.size - index}]: {wording(kind)}\n") }
  book
}

// `cites` is "SMITH, p. 1." or the like, and none for an ibid. with no single source before it.
data ReadNote { label: Text, words: Text, cites: Text? }
data Section { markers: List<Text> = [], notes: List<ReadNote> = [] }

fn Section.cited_by(self, label: Str) -> Text? {
  note = @notes.first_where(note => note.label == label) else return "no note"
  note.cites
}

fn cited(words: Str, previous: Text?) -> Text? {
  if words.starts_with("[source unclear") { return none }
  rest = words.strip_prefix("Ibid.") else return words
  before = try previous
  if before.has(';') { return none }
  if rest.is_empty() { before } else { "{before.cut(',').0}{rest}" }
}

fn read_sections(book: Str, per_chapter: Bool) -> List<Section> {
  var sections: List<Section> = [Section {}]
  for line in book.lines() {
    if per_chapter and line.starts_with("#") { sections.push(Section {}) }
    edit section = sections[sections.size - 1]
    (_, some(rest)) = line.cut_text("[^") else continue
    if rest.cut_text("]: ") is (label, some(words)) {
      previous = if section.notes.last() is some(note) { note.cites } else { none }
      section.notes.push(ReadNote { label, words, cites: cited(words, previous) })
    } else {
      section.markers.push(rest.trim_suffix("]"))
    }
  }

  sections
}

fn prose_of(book: Str) -> List<Str> {
  book.lines()
    .filter(line => line != "" and not line.starts_with("[^"))
    .map(line => line.cut('[').0)
}

// Returns the notes that no marker leads to.
fn check_section(section: Section) -> List<ReadNote> {
  var highest = 0
  for label in section.markers {
    number = label.to_int() else continue
    expect 1 <= number <= highest + 1
    highest = max(highest, number)
  }

  for index, note in section.notes {
    expect note.label == "{index + 1}"
    if note.words.starts_with("Ibid.") { expect note.cites is not none }
    if index < highest and note.cites is not none {
      expect section.notes[..index].all(
        other => other.words != note.words or other.cites != note.cites
      )
    }
  }

  section.notes[highest..]
}

test "every rule holds for a reader" (kinds: Kinds, events: List<Event>, per_chapter: Bool) {
  book = book_of(kinds, events)
  outcome = renumber(book, Settings { per_chapter })
  before = read_sections(book, false)[0]
  after = read_sections(outcome.text, per_chapter)

  expect prose_of(outcome.text) == prose_of(book)
  expect after.flat_map(section => section.markers.map(label => section.cited_by(label)))
    == before.markers.map(label => before.cited_by(label))

  unused = before.notes.filter(note => not before.markers.has(note.label))
  kept = after.flat_map(section => check_section(section))
  expect kept.map(note => note.cites) == unused.map(note => note.cites)

  messages = outcome.notices.map(notice => notice.message)
  expect messages
      .filter(message => message.contains("is unused"))
      .map(message => copy message.cut(']').0)
    == unused.map(note => "note [^{note.label}")
  expect messages
      .filter(message => message.contains("has no note"))
      .map(message => copy message.cut(']').0)
    == before.markers
      .filter(label => before.cited_by(label) == "no note")
      .map(label => "marker [^{label}")

  expect renumber(outcome.text, Settings { per_chapter }).text == outcome.text
}
