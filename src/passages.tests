fn masked(text: Str) -> Text { mask_of(text).utf8_lossy() }

test masked {
  "a `b` c[^1] \\`d` e"   => "a ``` c```` \\`d` e"
  "_a_ <i>b</i>\u{a0}1–2" => "*a* ***b****  1---2"
  "> a\r\n> b\n>\n> c"    => "  a    b \n\n  c"
  "a\n~~~\nb\n~~~\nc"     => "a \n\n\n\n\n\n\n\n\n\nc"
}

// Returns the digits that are in quotations.
fn quoted_digits(text: Str) -> Text {
  var found = ""
  for at, is_quoted in quoted(mask_of(text)) {
    if is_quoted and text[at].is_digit() { found.add(text[at..at + 1]) }
  }

  found
}

test quoted_digits {
  "1 “2” 3 \"4\" 5 « 6 » 7 „8“ 9"                   => "2468"
  "‘it’s 1’ 2 *'it's 3'* 4"                         => "13"
  "the '90s 1 workers' 2 *A*'s 3 owners' 4\" 5 6\"" => ""
  "“1\n2” 3"                                        => "12"
  "“1\n\n2” 3"                                      => ""
  "“1\n\n“2” 3"                                     => "12"
  "`\"` 1 `\"`"                                     => ""
}
