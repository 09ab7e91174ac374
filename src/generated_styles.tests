// Checks that markers lead to the same place, in each style of citation. Notes are drawn as what
// they mean, and the result is read by looking for the note that's worded that way, so nothing here
// takes a citation apart as the program does.
import ./renumber { Settings, renumber }

// A part is a volume, a date or an article, and a page may be a section or a paragraph. `ibid_in`
// gives a part and a page, and `ibid_at` only a page.
type Pick = Int where 0 <= it <= 1
data Place { work: Pick, part: Pick, page: Pick }
type Note = full(Place) | ibid | ibid_at(Pick) | ibid_in(Pick, Pick)

// Each column has its two choices, with a bar between them and the punctuation that leads up to
// them. The first page is what follows a part, and the second is what follows the word ibid.
table Style        | parts: Str                      | pages: Str                       | ibid_pages: Str {
  labeled_volume   | ", vol. 2|, vol. 3"             | ", p. 5|, pp. 7–9"               | ", p. 5|, pp. 7–9"
  colon_volume     | ", 2:|, 3:"                     | "5|7–9"                          | ", 5|, 7–9"
  capital_volume   | ", II|, III"                    | ", 5|, 7–9"                      | ", 5|, 7–9"
  roman_period     | ", ii|, iii"                    | ". 5|. 7–9"                      | ", 5|, 7–9"
  roman_comma      | ", iv|, xii"                    | ", 5|, 7–9"                      | ", 5|, 7–9"
  roman_and_p      | ", i|, v"                       | ", p. 5|, pp. 7–9"               | ", p. 5|, pp. 7–9"
  figures_and_p    | ", 12|, 130"                    | ", p. 5|, pp. 7–9"               | ", p. 5|, pp. 7–9"
  volume_and_issue | ", vol. 2, 3|, 12, 4"           | ", p. 5|, pp. 7–9"               | ", p. 5|, pp. 7–9"
  roman_space      | ", ii|, xciv"                   | " 5| 7–9"                        | ", 5|, 7–9"
  labeled_roman    | ", vol. ii|, vol. iii"          | ". p. 5|. pp. 7–9"               | ", p. 5|, pp. 7–9"
  day_first        | ", 4 May 1850|, 11 May 1850"    | ", p. 5|, pp. 7–9"               | ", p. 5|, pp. 7–9"
  month_first      | ", May 4, 1950|, Sept. 4, 1950" | ", 5|, 7–9"                      | ", 5|, 7–9"
  date_and_colon   | ", 4 Feb. 1850|, 4 Feb. 1851"   | ": 5|: 7–9"                      | ", 5|, 7–9"
  volume_and_date  | ", vol. 2, 4 May 1850|, vol. 3, 1 June 1850" | ", col. 5|, col. 7" | ", col. 5|, col. 7"
  roman_pages      | "|"                             | ", xii|, xii–xiv"                | ", xii|, xii–xiv"
  section          | "|"                             | ", s 3|, s 3(1)(a)"              | " s 3| s 3(1)(a)"
  sections         | "|"                             | ", ss. 3–5|, ss 3(1), 4(2)"      | ", ss. 3–5|, ss 3(1), 4(2)"
  article          | "|"                             | ", art 6(1)|, reg. 4"            | " art 6(1)| reg. 4"
  paragraph        | "|"                             | ", para 4|, para. 4(b)"          | " para 4| para. 4(b)"
  article_and_para | ", art. 5|, art. 6(1)"          | ", para. 2|, paras 3–4"          | ", para. 2|, paras 3–4"
  brackets         | "|"                             | " [47]| [45]–[47]"               | " [47]| [45]–[47]"
}

const works = "*The Times*|R v Smith [2010] UKSC"

fn choose(choices: Str, pick: Pick) -> Str { choices.split('|').list()[pick] }

fn Style.part_and_page(self, part: Pick, page: Pick) -> Text {
  "{choose(@parts, part)}{choose(@pages, page)}"
}

fn Style.wording(self, note: Note) -> Text {
  match note {
    :full(place) => {
      "{choose(works, place.work)}{@part_and_page(place.part, place.page)}."
    }
    :ibid => "Ibid."
    :ibid_at(page) => "Ibid.{choose(@ibid_pages, page)}."
    :ibid_in(part, page) => "Ibid.{@part_and_page(part, page)}."
  }
}

// In a style with no parts, the two parts are the same.
fn Style.note_worded(self, words: Str) -> Note {
  var notes: List<Note> = [:ibid, :ibid_at(0), :ibid_at(1)]
  for part in 0..2 {
    for page in 0..2 {
      notes.push(:ibid_in(part, page))
      for work in 0..2 { notes.push(:full(Place { work, part, page })) }
    }
  }

  notes.first_where(note => @wording(note) == words) else panic("no one would write: {words}")
}

fn Style.places_of(self, notes: [Text]) -> List<Place> {
  var places = List<Place>()
  for words in notes {
    note = @note_worded(words)
    if note is :full(place) {
      places.push(place)
      continue
    }

    before = places.last() else panic("the first note is an ibid.")
    places.push(match note {
      :full(_) | :ibid => before
      :ibid_at(page) => Place { ..before, page }
      :ibid_in(part, page) => Place { ..before, part, page }
    })
  }

  places
}

// Markers are in order of `position`, and then in the order of their notes.
data Marked { note: Note, position: u8 }
type Later = List<Marked> where it.size <= 7

test "in every style, each marker leads to the same place" (
  first: Place,
  position: u8,
  later: Later,
) {
  book = [Marked { note: :full(first), position }] + later
  order = List.filled_by(book.size, index => index).sorted_by(index => book[index].position)
  for style in Style.all {
    old_notes = book.map(marked => style.wording(marked.note))
    var file = order.map(index => "{index} [^{index}] ").join("") + "\n\n"
    for index, words in old_notes { file.add("[^{index}]: {words}\n") }

    outcome = renumber(file)
    lines = outcome.text.lines()
    numbers =
      lines[0].words().filter_map(word => word.trim_suffix("]").strip_prefix("[^")?.to_int())
    before = style.places_of(old_notes)
    after = style.places_of(lines[2..].map(line => "{line.cut(' ').1 else panic("no label")}"))
    expect numbers.map(number => after[number - 1]) == order.map(index => before[index])
    expect outcome.notices.all(notice => not notice.needs_attention)

    // An ibid. is only spelled out if the note before it has moved, or has been combined.
    if order.is_sorted() and after.size == before.size { expect outcome.notices == [] }
  }
}

// The rest of this file mixes the styles in one book, so an ibid. may land after the same work in
// another style. What a note gives, or a reader takes it to mean, is then known by its words.
// `day` is a date with no year, which leaves the date unsettled.
data Reading {
  work: Text = "",
  volume: Text = "",
  date: Text = "",
  day: Text = "",
  article: Text = "",
  page: Text = "",
}

const days = "5 May|May 6"

fn bare(words: Str) -> Text { words.trim_chars(ascii_set(",.: ")) }

fn Style.is_dated(self) -> Bool {
  self is :day_first | :month_first | :date_and_colon | :volume_and_date
}

fn Style.reading(self, part: Pick, page: Pick) -> Reading {
  words = bare(choose(@parts, part))
  at_page = Reading { page: bare(choose(@pages, page)) }
  if self == :article_and_para { return Reading { ..at_page, article: words } }
  if not @is_dated() { return Reading { ..at_page, volume: words } }
  if self != :volume_and_date { return Reading { ..at_page, date: words } }
  (volume, date) = words.cut(',')
  Reading { ..at_page, volume, date: bare(date else panic("it has a date")) }
}

fn Style.day_and_page(self, day: Pick, page: Pick) -> Text {
  ", {choose(days, day)}{choose(@pages, page)}."
}

// Every note that a writer or the program could write, with what it gives.
fn all_wordings() -> Map<Text, Reading> {
  var found: Map<Text, Reading> = Map.of_pairs([("Ibid.", Reading {})])
  for style in Style.all {
    for page in 0..2 {
      at_page = Reading { page: bare(choose(style.ibid_pages, page)) }
      found[style.wording(:ibid_at(page))] = at_page
      for part in 0..2 {
        given = style.reading(part, page)
        found[style.wording(:ibid_in(part, page))] = given
        for work in 0..2 {
          full = Reading { ..given, work: choose(works, work) }
          found[style.wording(:full(Place { work, part, page }))] = full
          if not style.is_dated() { continue }
          for day in 0..2 {
            ending = style.day_and_page(day, page)
            found["Ibid.{ending}"] = Reading { ..at_page, day: choose(days, day) }
            found["{full.work}{choose(style.parts, part)}{ending}"] = Reading {
              ..full,
              day: choose(days, day),
            }
          }
        }
      }
    }
  }

  found
}

const wordings: Map<Text, Reading> = all_wordings()

fn given_by(words: Str) -> Reading {
  wordings.get(words) else panic("no one would write: {words}")
}

// An ibid. keeps whatever is larger than the largest thing that it gives.
fn Reading.after(self, before: Reading) -> Reading {
  work = before.work
  if @volume != "" { return Reading { ..self, work } }
  if @date != "" { return Reading { ..self, work, volume: before.volume } }
  if @day != "" {
    return Reading { ..self, work, volume: before.volume, date: before.date }
  }

  if @page == "" { return before }
  keeps_article = @article == "" and @page.starts_with("para")
  Reading { ..before, article: if keeps_article { before.article } else { @article }, page: @page }
}

fn readings_of(notes: [Text]) -> List<Reading> {
  var found = List<Reading>()
  for words in notes {
    given = given_by(words)
    found.push(
      if given.work != "" {
        given
      } else {
        given.after(found.last() else panic("the first note is an ibid."))
      }
    )
  }

  found
}

// A full note chooses the style of the ibids after it. With a `day`, an ibid. that gives a page
// gives that too, if the style has dates. A note is unused if it has no markers.
data Drawn { note: Note, style: Style, day: Pick?, markers: Markers }
data Marker { chapter: Pick, position: u8 }
type Markers = List<Marker> where it.size <= 2
type DrawnNotes = List<Drawn> where 3 <= it.size <= 8

fn old_notes_of(book: [Drawn]) -> List<Text> {
  var found = List<Text>(), style = book[0].style
  for drawn in book {
    if drawn.note is :full(_) { style = drawn.style }
    if found.is_empty() and drawn.note is not :full(_) {
      found.push(style.wording(:full(Place { work: 0, part: 0, page: 0 })))
    } else if drawn.note is :ibid_at(page) and drawn.day is some(day) and style.is_dated() {
      found.push("Ibid.{style.day_and_page(day, page)}")
    } else {
      found.push(style.wording(drawn.note))
    }
  }

  found
}

// Each marker is on a line of its own.
data Printed { numbers: List<Int> = [], notes: List<Text> = [] }

fn lists_in(text: Str, per_chapter: Bool) -> List<Printed> {
  var lists: List<Printed> = [Printed {}]
  for line in text.lines() {
    if per_chapter and line.starts_with("#") { lists.push(Printed {}) }
    edit list = lists[lists.size - 1]
    if line.cut_text("]: ").1 is some(words) {
      list.notes.push(words)
    } else if line.strip_prefix("A[^") is some(label) {
      list.numbers.push(label.trim_suffix("]").to_int() else panic("a marker lost its note"))
    }
  }

  lists
}

test "with mixed styles, chapters, unused notes and unsettled dates, markers lead to the same place" (
  book: DrawnNotes,
  per_chapter: Bool,
) {
  var markers = List<(Int, Int, Int)>(), unused = List<Int>(), file = ""
  for index, drawn in book {
    for marker in drawn.markers { markers.push((marker.chapter, Int(marker.position), index)) }
    if drawn.markers.is_empty() { unused.push(index) }
  }

  markers.sort()
  for chapter in 0..2 {
    file.add("# Part {chapter}\n")
    for marker in markers.filter(marker => marker.0 == chapter) { file.add("A[^{marker.2}]\n") }
  }

  old_notes = old_notes_of(book)
  for index, words in old_notes { file.add("[^{index}]: {words}\n") }
  outcome = renumber(file, Settings { per_chapter })

  var from_markers = List<Reading>(), kept = List<Reading>(), guesses = 0
  for list in lists_in(outcome.text, per_chapter) {
    after = readings_of(list.notes)
    for number in list.numbers { from_markers.push(after[number - 1]) }
    kept.extend(after[(list.numbers.max() else 0)..])
    guesses += list.notes.count(words => given_by(words).work != "" and given_by(words).day != "")
  }

  before = readings_of(old_notes)
  expect from_markers == markers.map(marker => before[marker.2])
  expect kept == unused.map(index => before[index])

  // There's a warning for each note that's unused or has two dates, and for nothing else.
  warnings = outcome.notices.filter(notice => notice.needs_attention)
  expect warnings.count(notice => notice.message.contains("is unused")) == unused.size
  expect warnings.count(notice => notice.message.contains("check its date")) == guesses
  expect warnings.size == unused.size + guesses
}
