// Has a digit for each line, which is its chapter.
fn chapters_of(text: Str, level: Level) -> Text {
  var all = lines.split(text)
  mark(edit all, level)
  all.map(line => "{line.chapter}").join("")
}

test chapters_of {
  "a\n# A\n## B\n#tag\n# C", 1                              => "01112"
  "a\n# A\n## B\n### C", 2                                  => "0122"
  "# Book\n## Chapter 1: why\n## Chapter 2", 1              => "123"
  "A\n===\n\nB\n---\n", 1                                   => "11111"
  "A\n===\n\nB\n---\n\n[^1]: a\n---", 2                     => "11122222"
  "Chapter One\n\n   CHAPTER II. The Storm\r\n", 1          => "112"
  "Chapter 3 shows\n\nChapter 3, Smith says\nChapter 4.", 1 => "0000"
  "```\n# A\n\nChapter 1\n```", 1                           => "00000"
}
