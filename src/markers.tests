fn labels(line: Str) -> Text {
  split(line).filter_map(piece => if piece is :marker(label) { label } else { none }).join(" ")
}

test labels {
  "One[^1], two[^3a][^étude]."     => "1 3a étude"
  "[^] [^a b] [1] [^open"          => ""
  "[^[^1]]"                        => "1"
  "\\[^1] \\\\[^2] \\é[^3]\\"      => "2 3"
  "`[^1]` ``a ` [^2]`` [^3]"       => "3"
  "a stray ` hides nothing[^1] ``" => "1"
}

type Fragment = open | close | label | tick | slash | accent

table spelling(fragment: Fragment) -> Str {
  :open   => "[^"
  :close  => "]"
  :label  => "1"
  :tick   => "`"
  :slash  => "\\"
  :accent => "é"
}

test "the pieces add up to the line" (fragments: List<Fragment>) {
  line = fragments.map(fragment => spelling(fragment)).join("")
  var joined = ""
  for piece in split(line) {
    match piece {
      :words(words) => joined.add(words)
      :marker(label) => joined.add("[^{label}]")
    }
  }

  expect joined == line
}
