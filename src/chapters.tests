import ./renumber { Outcome, Settings, renumber }

// Has a digit for each line, which is its chapter.
fn chapters_of(text: Str, level: Level) -> Text {
  var all = lines.split(text)
  mark(edit all, level)
  all.map(line => "{line.chapter}").join("")
}

test chapters_of {
  "a\n# A\n## B\n#tag\n# C", 1                              => "01112"
  "a\n# A\n## B\n### C", 2                                  => "0122"
  "# Book\n## Chapter 1: why\n## Chapter 2", 1              => "123"
  "A\n===\n\nB\n---\n", 1                                   => "11111"
  "A\n===\n\nB\n---\n\n[^1]: a\n---", 2                     => "11122222"
  "Chapter One\n\n   CHAPTER II. The Storm\r\n", 1          => "112"
  "Chapter 3 shows\n\nChapter 3, Smith says\nChapter 4.", 1 => "0000"
  "```\n# A\n\nChapter 1\n```", 1                           => "00000"
}

test "a heading such as Chapter summary doesn't part markers from their notes" {
  (smith, jones) = ("Smith, *Mills*, 45.", "Jones, *Owners*, 9.")
  old_one =
    "# One\n\nA.[^2] B.[^1]\n\n## Chapter summary\n\nC.[^2]\n\n[^1]: {smith}\n[^2]: {jones}\n"
  new_one =
    "# One\n\nA.[^1] B.[^2]\n\n## Chapter summary\n\nC.[^1]\n\n[^1]: {jones}\n[^2]: {smith}\n"
  notes = "## Chapter Notes\n\n[^1]: Green, *Hands*, 7.\n[^2]: Lee, *Looms*, 2.\n"
  two = "\n## Chapter Twenty-One\n\nD.[^1] E.[^2]\n\n{notes}"
  expect renumber(old_one + two, Settings { per_chapter: true })
    == Outcome { text: new_one + two, notices: [] }
}

// Whether the title begins a chapter. That's the same wherever it's below the chapter level.
fn is_chapter(title: Str) -> Bool {
  answers = ["## {title}", "{title}", "{title}\n---"].map(text => chapters_of(text, 1)[0] == '1')
  expect answers.all(answer => answer == answers[0])
  expect chapters_of("# {title}", 1) == "1" and chapters_of("## {title}", 2) == "1"
  answers[0]
}

const endings: List<Text> = ["", ".", ": why", " The Storm", "—The Storm", "[^1]", " \{#id}"]

test "before a word that isn't a number, Chapter doesn't begin a chapter" {
  word = each(
    "summary",
    "Notes",
    "Tenancy",
    "Oneself",
    "One-Liners",
    "Civil",
    "Mild",
    "Did",
    "Résumé",
    "Q&A",
    "the Last",
    "the",
    "*Review*",
    "—",
  )
  title = "Chapter {word}{each(endings)}"
  expect not is_chapter(title) and not is_chapter(title.upper_ascii())
}

fn in_roman(number: Int) -> Text {
  hundreds = "|C|CC|CCC|CD|D|DC|DCC|DCCC|CM".split('|').list()
  tens = "|X|XX|XXX|XL|L|LX|LXX|LXXX|XC".split('|').list()
  ones = "|I|II|III|IV|V|VI|VII|VIII|IX".split('|').list()
  "{hundreds[number / 100]}{tens[number / 10 % 10]}{ones[number % 10]}"
}

test "it does before any number in figures or roman numerals, or any letter" {
  for number in 1..1000 { expect is_chapter("Chapter {number}") }
  for number in 1..1000 { expect is_chapter("Chapter {in_roman(number)}") }
  for number in 1..400 {
    expect is_chapter("Chapter {in_roman(number).lower_ascii()}")
  }

  for letter in "ABCDEFGHIJKLMNOPQRSTUVWXYZabzÉΩ".chars { expect is_chapter("Chapter {letter}") }
}

test "and before a number in words, however it's set and whatever title follows" {
  number = each(
    "One",
    "twelve",
    "Nineteen",
    "Twenty-One",
    "Forty Two",
    "Ninety\u{2011}Nine",
    "One Hundred and One",
    "Fifth",
    "the First",
    "the Twenty-Third",
    "the Thirtieth",
    "the 2nd",
    "3a",
    "IIII",
    "**3**",
    "_Two_",
  )
  title = "Chapter {number}{each(endings)}"
  expect is_chapter(title) and is_chapter(title.upper_ascii())
}
