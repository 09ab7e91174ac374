// Shows each note as its label, an equals sign and its text.
fn notes_of(file: Str) -> Text {
  read(file).notes
    .map(note => "{note.label}={note.lines.map(line => line.text).join("")}")
    .join("|")
}

test notes_of {
  "Text[^1]: no\n"                          => ""
  "[^1]: a\n  [^3a]:b"                      => "1= a\n|3a=b"
  "[^1]: a\nwrapped\n\nProse\n"             => "1= a\nwrapped\n"
  "[^1]: a\n\n    more\n\n\tand\n\nProse\n" => "1= a\n\n    more\n\n\tand\n"
  "[^1]: a\n# Heading\n[^2]: b\n---\n"      => "1= a\n|2= b\n"
  "```\n[^1]: a\n```\n"                     => ""
  "[^1]: a\n```\nb\n```\n"                  => "1= a\n"
  "[^1]: a\n\n    ```\nb\n    ```\n"        => "1= a\n\n    ```\nb\n    ```\n"
  "\u{feff}[^1]: a\r\n\r\n"                 => "1= a\r\n"
}

test "a run of notes leaves one slot" {
  file = "A\n[^1]: a\n\n[^2]: b\n\n\nB"
  manuscript = read(file)
  expect manuscript.blocks is [:prose(_), :slot("\n\n"), :prose(_)]
  expect manuscript.notes.map(note => note.line_number()) == [2, 4]
  expect manuscript.style == Style { has_final_newline: false, has_spaced_notes: true }
}
