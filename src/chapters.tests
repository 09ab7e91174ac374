import ./renumber { Outcome, Settings, renumber }

// Has a digit for each line, which is its chapter.
fn chapters_of(text: Str, level: Level) -> Text {
  var all = lines.split(text)
  mark(edit all, level)
  all.map(line => "{line.chapter}").join("")
}

test chapters_of {
  "a\n# A\n## B\n#tag\n# C", 1                              => "01112"
  "a\n# A\n## B\n### C", 2                                  => "0122"
  "# Book\n## Chapter 1: why\n## Chapter 2", 1              => "123"
  "A\n===\n\nB\n---\n", 1                                   => "11111"
  "A\n===\n\nB\n---\n\n[^1]: a\n---", 2                     => "11122222"
  "Chapter One\n\n   CHAPTER II. The Storm\r\n", 1          => "112"
  "Chapter 3 shows\n\nChapter 3, Smith says\nChapter 4.", 1 => "0000"
  "```\n# A\n\nChapter 1\n```", 1                           => "00000"
}

test "a heading such as Chapter summary doesn't part markers from their notes" {
  (smith, jones) = ("Smith, *Mills*, 45.", "Jones, *Owners*, 9.")
  old_one =
    "# One\n\nA.[^2] B.[^1]\n\n## Chapter summary\n\nC.[^2]\n\n[^1]: {smith}\n[^2]: {jones}\n"
  new_one =
    "# One\n\nA.[^1] B.[^2]\n\n## Chapter summary\n\nC.[^1]\n\n[^1]: {jones}\n[^2]: {smith}\n"
  notes = "## Chapter Notes\n\n[^1]: Green, *Hands*, 7.\n[^2]: Lee, *Looms*, 2.\n"
  two = "\n## Chapter Twenty-One\n\nD.[^1] E.[^2]\n\n{notes}"
  expect renumber(old_one + two, Settings { per_chapter: true })
    == Outcome { text: new_one + two, remarks: [] }
}
