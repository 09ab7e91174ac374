// Checks the words that go on after a full note's place, as in "Diary, p. 45, Smith Papers".
import ./helpers { expect_mended, file_of, markers_of, reordered, warnings }
import ./renumber { Settings, renumber }

const smith = "Diary, p. 45, Smith Papers."

test "an ibid. doesn't stay after the diary in another collection" {
  old_notes: List<Text> = [smith, "Ibid., p. 50.", "Diary, p. 7, Jones Papers."]
  expect reordered(old_notes, [1, 3, 2]) == [smith, old_notes[2], "Diary, p. 50."]
  advice = "but check whether it needs \"Smith Papers\""
  expect warnings(old_notes, [1, 3, 2])
    == ["note [^2], now [^3], is spelled out, {advice}: Diary, p. 50."]
}

test "one warning is enough for a run of ibids that lacks the collection" {
  old_notes: List<Text> = [smith, "Ibid., p. 50.", "Ibid., p. 51.", "Lee, *Looms*, 2."]
  expect reordered(old_notes, [1, 4, 2, 3])
    == [smith, old_notes[3], "Diary, p. 50.", "Ibid., p. 51."]
  advice = "but check whether it needs \"Smith Papers\""
  expect warnings(old_notes, [1, 4, 2, 3])
    == ["note [^2], now [^3], is spelled out, {advice}: Diary, p. 50."]
}

test "it stays after the same collection, and a remark on emphasis isn't one" {
  (same, lee) = ("Diary, p. 7, Smith Papers.", "Lee, *Looms*, 2 (Lee's emphasis).")
  expect_mended(
    [smith, "Ibid., p. 50.", same, lee, "Ibid., 8."],
    [1, 4, 3, 2, 5],
    [smith, lee, same, "Ibid., p. 50.", "Lee, *Looms*, 8."],
  )
}

// Two ways for a sentence to go on, which make two sources. They come between `open` and `close`.
table Style  | open: Str | one: Str               | other: Str             | close: Str {
  collection | ", "      | "Smith Papers"         | "Jones Papers"         | "."
  month      | ", "      | "May 1850"             | "August 1871"          | ". He was ill."
  year       | " "       | "of the 1850 edition"  | "of the 1851 edition"  | ""
  edition    | " ("      | "French edition"       | "English edition"      | ")."
  title      | " "       | "of *Mills*"           | "of *Owners*"          | "."
  accent     | ", "      | "in Évreux"            | "in Épinal"            | "."
  initial    | ", "      | "J. Smith Papers"      | "J. Jones Papers"      | "."
  shortened  | ", "      | "Add. MS. 12"          | "Add. MS. 13"          | "."
  editor     | ", "      | "ed. Smith"            | "ed. Jones"            | "."
  later      | ", "      | "Leeds (Smith Papers)" | "Leeds (Jones Papers)" | "."
  emphasis   | ", "      | "Smith Papers"         | "Jones Papers"         | " (my emphasis)."
  address    | ", "      | "Smith Papers"         | "Jones Papers"         | ", https://a.example."
}

type Words = nothing | one | other

fn Style.words(self, words: Words) -> Str {
  match words {
    :nothing => ""
    :one => @one
    :other => @other
  }
}

fn Style.full_note(self, page: Int, words: Words) -> Text {
  "Diary, p. {page}{if words == :nothing { "." } else { "{@open}{@words(words)}{@close}" }}"
}

// A note with no `words` is an ibid. Each note's page is its label.
data Drawn { words: Words?, position: u8 }
type Book = List<Drawn> where 3 <= it.size <= 7

test "an ibid. stays just after its own words, and is otherwise listed with them" (book: Book) {
  order = List.filled_by(book.size, at => at + 1).sorted_by(label => book[label - 1].position)
  var meant = List<Words>()
  for drawn in book { meant.push(drawn.words else meant.last() else :one) }
  for style in Style.all {
    old_notes = List.filled_by(book.size, at => {
      if at > 0 and book[at].words is none {
        "Ibid., p. {at + 1}."
      } else {
        style.full_note(at + 1, meant[at])
      }
    })

    var new_notes = List<Text>(), quoted = List<(Int, Str)>()
    for at, label in order {
      (note, words) = (old_notes[label - 1], meant[label - 1])
      stays = not note.starts_with("Ibid.") or (at > 0 and meant[order[at - 1] - 1] == words)
      new_notes.push(if stays { note } else { "Diary, p. {label}." })
      if not stays and words != :nothing { quoted.push((label + 2, style.words(words))) }
    }

    quoted.sort()
    outcome = renumber(file_of(old_notes, order))
    expect outcome.text == file_of(new_notes, order.sorted())
    found = outcome.notices.filter(notice => notice.needs_attention)
    expect found.map(notice => notice.line) == quoted.map(pair => pair.0)
    for at, notice in found { expect notice.message.contains(quoted[at].1) }
  }
}

test "an ibid. that leans on such words isn't combined with a note on another source" {
  style = each(Style.all)
  ibid = each("Ibid.", "Ibid., p. 45.")
  other = style.full_note(45, each(Words.nothing, Words.other))
  old_notes: List<Text> = [style.full_note(45, :one), ibid, other, ibid]
  expect markers_of(old_notes, [1, 2, 3, 4]) == "[^1][^2][^3][^4]"
  expect markers_of(old_notes, [2, 4]) == "[^1][^2]"
  expect markers_of(old_notes, [3, 2]) == "[^1][^2]"
}

test "a new sentence, a remark, a web address or a DOI after the page makes no difference" {
  rest = each(
    ". In 1850 Brown left.",
    "ff. Brown left.",
    " f. Brown left.",
    ", on wages. Brown left.",
    ", on wages. 1850 was worse.",
    " (on wages). Brown left.",
    ", or is it? Brown left.",
    "\n\n    Brown left.",
    " (Emphasis added).",
    ", Smith's italics.",
    " (Smith’s translation).",
    ", https://a.example/Diary/1850.",
    ", at <www.Example.org/A,B>.",
    ", doi:10.1000/ABC.",
    ", DOI: 10.1000/ABC.",
    ", doi.org/10.1000/ABC.",
    "[^Lost].",
  )
  old_notes: List<Text> = ["Diary, p. 45{rest}", "Ibid., p. 50.", "Diary, p. 7."]
  expect reordered(old_notes, [1, 3, 2]).last() == "Ibid., p. 50."
  expect not warnings(old_notes, [2, 1, 3]).any(warning => warning.contains("whether"))
}

test "the same words may be set off, wrapped or followed in another way" {
  same = each(
    "Diary, p. 7 (Smith Papers).",
    "Diary, p. 7, Smith\n  Papers",
    "Diary, p. 7, Smith\u{a0}Papers. He was ill.",
    "Diary, p. 7ff., Smith Papers, https://a.example/7.",
    "Diary, p. 7, [Smith Papers](https://a.example/7).",
    "Diary, p. 7, Smith Papers, my translation.",
  )
  expect_mended([smith, "Ibid., p. 50.", same], [1, 3, 2], [smith, same, "Ibid., p. 50."])
}

test "a reference among the words is compared by its note, and quoted by its old label" {
  old_notes: List<Text> = [
    "Diary, p. 45, as Lee's note 4 below has it.",
    "Ibid., p. 50.",
    "Diary, p. 7, as Lee's note 5 below has it.",
    "*A*, 4.",
    "*B*, 5.",
  ]
  outcome = renumber(file_of(old_notes, [1, 3, 2, 5, 4]), Settings { references: true })
  advice = "but check whether it needs \"as Lee's note 4 below has it\""
  expect outcome.notices.map(notice => notice.message)
    == ["note [^2], now [^3], is spelled out, {advice}: Diary, p. 50."]
}
