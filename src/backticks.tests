// Checks that backticks never part a marker from its note.
import ./renumber { HiddenMarker, Settings, renumber }

type Scrap = tex_quote | tex_double_quote | code | tick | escaped_tick | word | wrap | indent
type Scraps = List<Scrap> where it.size <= 5

table spelling(scrap: Scrap) -> Str {
  :tex_quote        => " `a' "
  :tex_double_quote => " ``a'' "
  :code             => " `a` "
  :tick             => " ` "
  :escaped_tick     => " \\` "
  :word             => " a "
  :wrap             => " a\na "
  :indent           => " a\n\n    a "
}

fn written(scraps: [Scrap]) -> Text { scraps.map(scrap => spelling(scrap)).join("") }

test "whatever backticks are around a marker, it keeps its note or the file is refused" (
  before: Scraps,
  after: Scraps,
  per_chapter: Bool,
) {
  prose = "# H\n\nA{written(before)}[^2]{written(after)}\n"
  outcome = renumber("{prose}\nB[^1]\n\n[^1]: b\n[^2]: a\n", Settings {
    per_chapter,
  }) catch HiddenMarker(marker) {
    expect marker == HiddenMarker { label: "2", line: 3 + written(before).count("\n") }
    expect written(before).has('`') and written(after).has('`')
    return
  }

  expect outcome.text == "{prose.replace("[^2]", "[^1]")}\nB[^2]\n\n[^1]: a\n[^2]: b\n"
}

// Says where the prose hides a marker, if it's followed by notes 1 and 2.
fn hidden_in(prose: Str) -> Text {
  _ = renumber("{prose}\n\n[^1]: a\n[^2]: b\n") catch HiddenMarker(marker) {
    return "{marker.label} on line {marker.line}"
  }

  "none"
}

test hidden_in {
  "A `b\nc` d[^1] `e`[^2]"                     => "1 on line 2"
  "A[^1]\n\n    `b[^2]`"                       => "2 on line 3"
  "A[^1] ``b''[^2] ``c''"                      => "2 on line 1"
  "A[^1] `[^3]` `[^1]`"                        => "none"
  "A[^1] `\\[^2]`"                             => "none"
  "A[^1] \\`b'[^2] `c'"                        => "none"
  "A[^1]\n\n```\n`[^2]`\n```"                  => "none"
  "A[^1][^3]\n\n[^3]: `[^2]`"                  => "none"
  "`[^2]`\n\n# B\n[^1]"                        => "2 on line 1"
  "[^2] `[^2]`\n\n[^2]: c\n\n# B\n[^1] `[^2]`" => "2 on line 6"
}
