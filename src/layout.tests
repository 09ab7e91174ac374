import ./renumber

// Writes the file back with the notes X and Y in place of its own, and its labels in capitals.
fn rewritten(file: Str) -> Text {
  parts = manuscript.read(file)
  var writer = Writer(parts.style)
  writer.add_section(parts.blocks, ["X", "Y"], line => line.relabeled(label => label.upper_ascii()))
  writer.finish()
}

test rewritten {
  "A[^a] `[^a]`\n\n[^a]: a\n\n\nB\n"        => "A[^A] `[^a]`\n\nX\nY\n\n\nB\n"
  "A\n\n[^a]: a\n\nB\n\n[^b]: b\n"          => "A\n\nB\n\nX\nY\n"
  "A\n[^a]: a\n\nB\n[^b]: b\n"              => "A\n\nB\nX\nY\n"
  "A\n[^a]: a\n---\n[^b]: b\n"              => "A\n\n---\nX\nY\n"
  "\u{feff}A\r\n\r\n[^a]: a\r\n\r\n[^b]: b" => "\u{feff}A\r\n\r\nX\r\n\r\nY"
}

test "a file with no final newline gains none when the notes that ended it move away" {
  settings = renumber.Settings { per_chapter: true }
  expect renumber.renumber("A[^2]\n# B\n[^2]: a", settings).text == "A[^1]\n\n[^1]: a\n# B"
}

test "a note's second paragraph moves with it, and a marker in a block of code stays" {
  (code, smith) = ("```\nType [^2] here.\n```\n", "Smith, *Mills*, 45.\n")
  jones = "Jones, *Owners*, 9.\n\n    The figures are doubtful.\n"
  expect renumber.renumber("A.[^2] B.[^1]\n\n{code}\n[^1]: {smith}\n[^2]: {jones}")
    == renumber.Outcome {
      text: "A.[^1] B.[^2]\n\n{code}\n[^1]: {jones}\n[^2]: {smith}",
      notices: [],
    }
}

const fenced_note = "[^a]: a\n\n    ~~~\n    code\n    ~~~\n"

test "a note's code moves with it, unless its fence would pair up with another" {
  expect renumber.renumber("[^a][^b]\n\n{fenced_note}\nA\n\n[^b]: b\n").text
    == "[^1][^2]\n\nA\n\n{fenced_note.replace("[^a]", "[^1]")}[^2]: b\n"

  // After a fence that's never closed, and just before a block of code.
  expect renumber.renumber("[^a][^b]\n\n{fenced_note}\n~~~\n\n[^b]: b\n") fails TangledFence {
    line: 5,
  }

  expect renumber.renumber("[^b][^a]\n\n{fenced_note}[^b]: b\n```\nc\n```\n") fails TangledFence {
    line: 5,
  }
}

test "a fence that's never closed is refused if its note has to be copied to another chapter" {
  file = "[^1]: a\n```\n\n# H\n\n[^2]: [^1]\n"
  expect renumber.renumber(file).text == "# H\n\n[^1]: a\n```\n[^2]: [^1]\n"
  expect renumber.renumber(file, renumber.Settings { per_chapter: true }) fails TangledFence {
    line: 2,
  }
}

// In these, @ becomes the line's position, so that every line and label is different.
const line_kinds: List<Text> = [
  "",
  "",
  "Prose @",
  "Prose[^@+1]",
  "Prose[^@+3]",
  "[^@]: Note @",
  "[^@]: Note @",
  "  [^@]: Note @",
  "    Indented @",
  "# Heading @",
  "Chapter @",
  "---",
  "===",
  "```\ncode @\n```",
  "    ~~~\n    code @\n    ~~~",
  "```",
  "    ```",
  "~~~",
]

// A line without its ending, or the labels in it.
fn words_of(line: Str) -> Text {
  pieces = line.trim_end().split_text("[^")
  "{pieces[0]}{pieces[1..].map(piece => piece.cut(']').1 else "").join("")}"
}

fn prose_in(parts: manuscript.Manuscript) -> List<Text> {
  parts.blocks.filter_map(block => {
    :prose(line) = block else return none
    if line.is_blank() { none } else { "{line.is_code} {words_of(line.text)}" }
  })
}

fn notes_in(parts: manuscript.Manuscript) -> Set<Text> {
  Set.of(parts.notes.map(note => note.lines.map(line => words_of(line.text)).join("\n")))
}

test "however a file is laid out, no prose becomes a note or code, and no note becomes prose" (
  picks: List<u8>,
  per_chapter: Bool,
  has_crlf: Bool,
) {
  var drawn = List<Text>()
  for at, pick in picks {
    kind = line_kinds[Int(pick) % line_kinds.size]
    drawn.push(kind.replace("@+1", "{at + 1}").replace("@+3", "{at + 3}").replace("@", "{at}"))
  }

  file = drawn.join("\n").replace("\n", if has_crlf { "\r\n" } else { "\n" })
  before = manuscript.read(file)
  text = renumber.renumber(file, renumber.Settings { per_chapter }).text catch TangledFence(_) {
    expect notes_in(before).any(note => note.contains("```") or note.contains("~~~"))
    return
  }

  after = manuscript.read(text)
  expect prose_in(after) == prose_in(before)
  expect notes_in(after) == notes_in(before)
  expect text.ends_with("\n") == file.ends_with("\n")
  expect text.count("\r\n") == if has_crlf { text.count("\n") } else { 0 }
}

test "code that opens on a list item's line doesn't hide the markers after it" {
  code = "1. ```sh\n   x\n   ```\n"
  expect renumber.renumber("{code}\nA[^2]\n\n```\ny\n```\n\nB[^1]\n\n[^1]: b\n[^2]: a\n").text
    == "{code}\nA[^1]\n\n```\ny\n```\n\nB[^2]\n\n[^1]: a\n[^2]: b\n"
}

test "wherever a block of code stands, it's left alone and the markers after it aren't" {
  (first, later) = each(
    ("", ""),
    ("  ", "  "),
    ("- ", "  "),
    ("* ", "  "),
    ("12. ", "    "),
    ("1) ", "   "),
    ("> ", "> "),
    ("> - ", ">   "),
  )
  fence = each("```", "~~~")
  code = "{first}{fence}sh\n{later}x[^2]\n{later}{fence}\n"
  expect renumber.renumber("{code}\nA[^2]\n\n{code}\nB[^1]\n\n[^1]: b\n[^2]: a\n").text
    == "{code}\nA[^1]\n\n{code}\nB[^2]\n\n[^1]: a\n[^2]: b\n"
}

test "notes aren't gathered inside a comment that has an old note in it" {
  expect renumber.renumber("A[^2]\n\n[^2]: a\n\n<!--\n[^1]: old\n\n-->\n").text
    == "A[^1]\n\n[^1]: a\n\n<!--\n[^missing-1]: old\n\n-->\n"
}

test "whatever a comment has in it, no note moves in or out" {
  inside = each("[^x]: old", "# Heading", "Chapter 2", "Words\n\n[^x]: old\n\n# Heading\n")
  comment = "<!--{each("\n", " cut\n\n")}{inside}\n-->\n"
  var parts: List<Text> = ["A[^2]\n", "[^1]: b\n", "B[^1]\n", "[^2]: a\n"]
  at = each(0..4)
  parts[at].add("{each("", "\n")}{comment}")
  settings = renumber.Settings { per_chapter: each(false, true) }
  text = renumber.renumber(parts.join("\n"), settings).text
  expect text.contains(comment) and text.contains("[^1]: a\n") and text.contains("[^2]: b\n")
}
