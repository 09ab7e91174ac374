// Writes the file back with the notes X and Y in place of its own, and its labels in capitals.
fn rewritten(file: Str) -> Text {
  parts = manuscript.read(file)
  var writer = Writer(parts.style)
  writer.add_section(parts.blocks, ["X", "Y"], (_, label) => label.upper_ascii())
  writer.finish()
}

test rewritten {
  "A[^a] `[^a]`\n\n[^a]: a\n\n\nB\n"        => "A[^A] `[^a]`\n\nX\nY\n\n\nB\n"
  "A\n\n[^a]: a\n\nB\n\n[^b]: b\n"          => "A\n\nB\n\nX\nY\n"
  "A\n[^a]: a\n\nB\n[^b]: b\n"              => "A\n\nB\nX\nY\n"
  "A\n[^a]: a\n---\n[^b]: b\n"              => "A\n\n---\nX\nY\n"
  "\u{feff}A\r\n\r\n[^a]: a\r\n\r\n[^b]: b" => "\u{feff}A\r\n\r\nX\r\n\r\nY"
}
