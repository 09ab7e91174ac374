// Checks that backticks never part a marker from its note.
import ./renumber { Settings, renumber }

type Scrap = tex_quote | tex_double_quote | code | tick | escaped_tick | word | wrap | indent
type Scraps = List<Scrap> where it.size <= 5

table spelling(scrap: Scrap) -> Str {
  :tex_quote        => " `a' "
  :tex_double_quote => " ``a'' "
  :code             => " `a` "
  :tick             => " ` "
  :escaped_tick     => " \\` "
  :word             => " a "
  :wrap             => " a\na "
  :indent           => " a\n\n    a "
}

fn written(scraps: [Scrap]) -> Text { scraps.map(scrap => spelling(scrap)).join("") }

test "whatever backticks are around a marker, it keeps its note or the file is refused" (
  before: Scraps,
  after: Scraps,
  per_chapter: Bool,
) {
  prose = "# H\n\nA{written(before)}[^2]{written(after)}\n"
  outcome = renumber("{prose}\nB[^1]\n\n[^1]: b\n[^2]: a\n", Settings { per_chapter }) catch _ {
    expect written(before).has('`') and written(after).has('`')
    return
  }

  expect outcome.text == "{prose.replace("[^2]", "[^1]")}\nB[^2]\n\n[^1]: a\n[^2]: b\n"
}
