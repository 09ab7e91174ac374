// Checks the rules on generated books that have markers inside notes, and labels that may start
// again in each chapter. The reader here is written from README.md and NOTES.md, and shares nothing
// with the program.
import ./renumber { Settings, renumber }

type Label = Int where 1 <= it <= 5
type Labels = List<Label> where it.size <= 4
type Inner = List<Label> where it.size <= 2
type Words = smith | jones | ibid | ibid_at_9
data DrawnNote { words: Words, markers: Inner }
type DrawnNotes = List<DrawnNote> where 2 <= it.size <= 5

// `lost` and `pasted_twice` are the labels of two of its notes, if it has those.
data Chapter { markers: Labels, notes: DrawnNotes, lost: Label?, pasted_twice: Label? }
type Chapters = List<Chapter> where 1 <= it.size <= 3

table wording(words: Words) -> Str {
  :smith     => "Smith, p. 4."
  :jones     => "Jones, p. 9."
  :ibid      => "Ibid."
  :ibid_at_9 => "Ibid., p. 9."
}

fn written(labels: [Label]) -> Text { labels.map(label => "[^{label}]").join("") }

fn book_of(chapters: [Chapter], restarts: Bool) -> Text {
  var book = "", label = 0
  for index, chapter in chapters {
    book.add("# Part {index}\nProse {written(chapter.markers)}\n\n")
    if restarts { label = 0 }
    for note in chapter.notes {
      label += 1
      copies = if chapter.lost == label { 0 } else if chapter.pasted_twice == label { 2 } else { 1 }
      book.add("[^{label}]: {wording(note.words)}{written(note.markers)}\n".repeat(copies))
    }
  }

  book
}

data Marker { line: Int, chapter: Int, label: Text }

// `cites` is "unclear" for an ibid. with no source before it.
data ReadNote { at: Marker, is_ibid: Bool, cites: Text, markers: List<Marker> }
data Book { prose: List<Text> = [], markers: List<Marker> = [], notes: List<ReadNote> = [] }

fn cited(words: Str, previous: Str) -> Text {
  if words.starts_with("[source unclear") { return "unclear" }
  page = words.strip_prefix("Ibid.") else return words
  if page.is_empty() or previous == "unclear" { previous } else { "{previous.cut(',').0}{page}" }
}

// With `is_one_list`, it's read as if it had no chapters.
fn read_book(text: Str, is_one_list: Bool = false) -> Book {
  var book = Book {}, chapter = 0
  for index, line in text.lines() {
    if line.starts_with("#") and not is_one_list { chapter += 1 }
    pieces = line.split_text("[^")
    markers = pieces[1..].map(piece => Marker { line: index + 1, chapter, label: piece.cut(']').0 })
    if line.starts_with("[^") {
      words = pieces[1].cut(' ').1 else panic("a note has words")
      cites = cited(words, book.notes.last()?.cites else "unclear")
      is_ibid = words.starts_with("Ibid.")
      book.notes.push(ReadNote { at: markers[0], is_ibid, cites, markers: markers[1..] })
    } else if not line.is_empty() {
      book.prose.push(pieces[0])
      book.markers.extend(markers)
    }
  }

  book
}

fn Marker.is_like(self, other: Marker) -> Bool {
  @chapter == other.chapter and @label == other.label
}

fn Book.inner_markers(self) -> List<Marker> { @notes.flat_map(note => note.markers) }

fn Book.restarts(self) -> Bool {
  @notes.any(a => @notes.any(b => a.at.label == b.at.label and not a.at.is_like(b.at)))
}

fn Book.notes_for(self, marker: Marker) -> List<ReadNote> {
  own = @notes.filter(note => note.at.is_like(marker))
  if not own.is_empty() { return own }
  restarts = @restarts()
  every_marker = @markers + @inner_markers()
  @notes.filter(note => {
    note.at.label == marker.label
      and not (restarts and every_marker.any(its => its.is_like(note.at)))
  })
}

// What a reader finds in a note, and by following its markers. They may go round in a circle.
fn Book.contents(self, note: ReadNote, depth: Int = 3) -> Text {
  if depth == 0 { return note.cites }
  "{note.cites}{note.markers.map(marker => @found_from(marker, depth - 1))}"
}

fn Book.found_from(self, marker: Marker, depth: Int = 3) -> Text {
  if @notes_for(marker).first() is some(note) { @contents(note, depth) } else { "no note" }
}

// Only copies of a full note can stand for each other, and only for a marker in the prose.
fn Book.is_ambiguous(self) -> Bool {
  @inner_markers().any(marker => @notes_for(marker).size > 1) or @markers.any(marker => {
    found = @notes_for(marker)
    found.size > 1 and found.any(note => note.is_ibid or @wording(note) != @wording(found[0]))
  })
}

// Markers are the same if they lead to the same note, or to none and have the same label.
fn Book.wording(self, note: ReadNote) -> Text {
  targets = note.markers.map(marker => {
    if @notes_for(marker).first() is some(its) { "line {its.at.line}" } else { marker.label }
  })

  "{note.cites}{targets}"
}

fn Book.unused_notes(self) -> List<ReadNote> {
  var used = @markers.flat_map(marker => @notes_for(marker))
  for _ in @notes {
    for marker in used.flat_map(note => note.markers) {
      for note in @notes_for(marker) { used.push_unique(note) }
    }
  }

  @notes.filter(note => not used.has(note))
}

fn count_up(markers: [Marker], edit highest: Int) {
  for marker in markers {
    number = marker.label.to_int() else continue
    expect 1 <= number <= highest + 1
    highest = max(highest, number)
  }
}

// Checks the order of one list of notes, and returns the `unused_count` that follow the used ones.
fn Book.check_list(self, chapter: Int, unused_count: Int) -> List<ReadNote> {
  notes = @notes.filter(note => note.at.chapter == chapter)
  expect notes.map(note => note.at.label) == List.filled_by(notes.size, at => "{at + 1}")
  expect notes.first()?.is_ibid != true
    and notes.all(note => not note.is_ibid or note.cites != "unclear")

  var highest = 0, used_count = 0
  count_up(@markers.filter(marker => marker.chapter == chapter), edit highest)
  while used_count < highest {
    count_up(notes[used_count].markers, edit highest)
    used_count += 1
  }

  // After those come any that the unused ones lead to in other chapters.
  highest += unused_count
  for at in used_count..notes.size {
    expect at < highest
    count_up(notes[at].markers, edit highest)
  }

  expect highest == notes.size
  notes[used_count..used_count + unused_count]
}

fn lines_with(words: Str, notices: [renumber.Notice]) -> List<Int> {
  notices
    .filter(notice => notice.needs_attention and notice.message.contains(words))
    .map(notice => notice.line)
}

// If labels start again, the writer is told of each marker that leaves its chapter, and where for.
fn Book.check_crossings(self, notices: [renumber.Notice]) {
  var count = 0
  for marker in @markers + @inner_markers() {
    note = @notes_for(marker).first() else continue
    if note.at.chapter == marker.chapter or not @restarts() { continue }
    words = "marker [^{marker.label}] leads to the note on line {note.at.line},"
    expect lines_with(words, notices).has(marker.line)
    count += 1
  }

  expect lines_with("another chapter", notices).size == count
}

fn check_book(text: Str, per_chapter: Bool) {
  before = read_book(text)
  outcome = renumber(text, Settings { per_chapter }) catch _ {
    expect before.is_ambiguous()
    return
  }

  expect not before.is_ambiguous()
  after = read_book(outcome.text, is_one_list: not per_chapter)
  expect after.prose == before.prose
  expect after.markers.map(marker => after.found_from(marker))
    == before.markers.map(marker => before.found_from(marker))

  unused = before.unused_notes()
  for chapter in 0..=3 {
    own = unused.filter(note => chapter == if per_chapter { note.at.chapter } else { 0 })
    expect after.check_list(chapter, own.size).map(note => after.contents(note))
      == own.map(note => before.contents(note))
  }

  missing =
    (before.markers + before.inner_markers()).filter(marker => before.notes_for(marker).is_empty())
  expect lines_with("has no note", outcome.notices) == missing.map(marker => marker.line).sorted()
  expect lines_with("is unused", outcome.notices) == unused.map(note => note.at.line)
  before.check_crossings(outcome.notices)

  // Once two notes are combined, others that led to them may read the same, and be combined next.
  if outcome.notices.all(notice => not notice.message.starts_with("combined")) {
    expect renumber(outcome.text, Settings { per_chapter }).text == outcome.text
  }
}

test "every rule holds with markers in notes, and labels that start again" (chapters: Chapters) {
  for restarts in [false, true] {
    for per_chapter in [false, true] { check_book(book_of(chapters, restarts), per_chapter) }
  }
}
