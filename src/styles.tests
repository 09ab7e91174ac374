// Checks that markers lead to the same place, in each style of citation. Notes are drawn as what
// they mean, and the result is read by looking for the note that's worded that way, so nothing here
// takes a citation apart as the program does.
import ./renumber { renumber }

// A part is a volume, a date or an article, and a page may be a section or a paragraph. `ibid_in`
// gives a part and a page, and `ibid_at` only a page.
type Pick = Int where 0 <= it <= 1
data Place { work: Pick, part: Pick, page: Pick }
type Note = full(Place) | ibid | ibid_at(Pick) | ibid_in(Pick, Pick)

// Each column has its two choices, with a bar between them and the punctuation that leads up to
// them. The first page is what follows a part, and the second is what follows the word ibid.
table Style        | parts: Str                      | pages: Str                       | ibid_pages: Str {
  labeled_volume   | ", vol. 2|, vol. 3"             | ", p. 5|, pp. 7–9"               | ", p. 5|, pp. 7–9"
  colon_volume     | ", 2:|, 3:"                     | "5|7–9"                          | ", 5|, 7–9"
  capital_volume   | ", II|, III"                    | ", 5|, 7–9"                      | ", 5|, 7–9"
  roman_period     | ", ii|, iii"                    | ". 5|. 7–9"                      | ", 5|, 7–9"
  roman_comma      | ", iv|, xii"                    | ", 5|, 7–9"                      | ", 5|, 7–9"
  roman_and_p      | ", i|, v"                       | ", p. 5|, pp. 7–9"               | ", p. 5|, pp. 7–9"
  roman_space      | ", ii|, xciv"                   | " 5| 7–9"                        | ", 5|, 7–9"
  labeled_roman    | ", vol. ii|, vol. iii"          | ". p. 5|. pp. 7–9"               | ", p. 5|, pp. 7–9"
  day_first        | ", 4 May 1850|, 11 May 1850"    | ", p. 5|, pp. 7–9"               | ", p. 5|, pp. 7–9"
  month_first      | ", May 4, 1950|, Sept. 4, 1950" | ", 5|, 7–9"                      | ", 5|, 7–9"
  date_and_colon   | ", 4 Feb. 1850|, 4 Feb. 1851"   | ": 5|: 7–9"                      | ", 5|, 7–9"
  volume_and_date  | ", vol. 2, 4 May 1850|, vol. 3, 1 June 1850" | ", col. 5|, col. 7" | ", col. 5|, col. 7"
  roman_pages      | "|"                             | ", xii|, xii–xiv"                | ", xii|, xii–xiv"
  section          | "|"                             | ", s 3|, s 3(1)(a)"              | " s 3| s 3(1)(a)"
  sections         | "|"                             | ", ss. 3–5|, ss 3(1), 4(2)"      | ", ss. 3–5|, ss 3(1), 4(2)"
  article          | "|"                             | ", art 6(1)|, reg. 4"            | " art 6(1)| reg. 4"
  paragraph        | "|"                             | ", para 4|, para. 4(b)"          | " para 4| para. 4(b)"
  article_and_para | ", art. 5|, art. 6(1)"          | ", para. 2|, paras 3–4"          | ", para. 2|, paras 3–4"
  brackets         | "|"                             | " [47]| [45]–[47]"               | " [47]| [45]–[47]"
}

fn choose(choices: Str, pick: Pick) -> Str { choices.split('|').list()[pick] }

fn Style.part_and_page(self, part: Pick, page: Pick) -> Text {
  "{choose(@parts, part)}{choose(@pages, page)}"
}

fn Style.wording(self, note: Note) -> Text {
  match note {
    :full(place) => {
      "{choose("*The Times*|R v Smith [2010] UKSC", place.work)}{@part_and_page(place.part, place.page)}."
    }
    :ibid => "Ibid."
    :ibid_at(page) => "Ibid.{choose(@ibid_pages, page)}."
    :ibid_in(part, page) => "Ibid.{@part_and_page(part, page)}."
  }
}

// In a style with no parts, the two parts are the same.
fn Style.note_worded(self, words: Str) -> Note {
  var notes: List<Note> = [:ibid, :ibid_at(0), :ibid_at(1)]
  for part in 0..2 {
    for page in 0..2 {
      notes.push(:ibid_in(part, page))
      for work in 0..2 { notes.push(:full(Place { work, part, page })) }
    }
  }

  notes.first_where(note => @wording(note) == words) else panic("no one would write: {words}")
}

fn Style.places_of(self, notes: [Text]) -> List<Place> {
  var places = List<Place>()
  for words in notes {
    note = @note_worded(words)
    if note is :full(place) {
      places.push(place)
      continue
    }

    before = places.last() else panic("the first note is an ibid.")
    places.push(match note {
      :full(_) | :ibid => before
      :ibid_at(page) => Place { ..before, page }
      :ibid_in(part, page) => Place { ..before, part, page }
    })
  }

  places
}

// Markers are in order of `position`, and then in the order of their notes.
data Marked { note: Note, position: u8 }
type Later = List<Marked> where it.size <= 7

test "in every style, each marker leads to the same place" (
  first: Place,
  position: u8,
  later: Later,
) {
  book = [Marked { note: :full(first), position }] + later
  order = List.filled_by(book.size, index => index).sorted_by(index => book[index].position)
  for style in Style.all {
    old_notes = book.map(marked => style.wording(marked.note))
    var file = order.map(index => "{index} [^{index}] ").join("") + "\n\n"
    for index, words in old_notes { file.add("[^{index}]: {words}\n") }

    outcome = renumber(file)
    lines = outcome.text.lines()
    numbers =
      lines[0].words().filter_map(word => word.trim_suffix("]").strip_prefix("[^")?.to_int())
    before = style.places_of(old_notes)
    after = style.places_of(lines[2..].map(line => "{line.cut(' ').1 else panic("no label")}"))
    expect numbers.map(number => after[number - 1]) == order.map(index => before[index])
    expect outcome.remarks.all(remark => not remark.needs_attention)

    // An ibid. is only spelled out if the note before it has moved, or has been combined.
    if order.is_sorted() and after.size == before.size { expect outcome.remarks == [] }
  }
}
