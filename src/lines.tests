// Has a c for each line of code, and a dot for each other line.
fn kinds(text: Str) -> Text {
  split(text).map(line => if line.is_code { "c" } else { "." }).join("")
}

test kinds {
  ""                              => ""
  "a\n```py\nb\n\n```\nc"         => ".cccc."
  "~~~~\r\n~~~\r\n~~~~~\r\na\r\n" => "ccc."
  "a\n~~~\nb\n```\nc\n```\n"      => "...ccc"
  "```a\n```a\nb"                 => "..."
  "```a``` b\nc\n```\n"           => "..."
}
