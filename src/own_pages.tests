// Checks references that follow a page which may be in the writer's own book.
import ./helpers { file_of }
import ./renumber { Settings, renumber }

// The text mustn't change, though note 1 becomes note 2.
fn warned_lines(words: Str, is_prose: Bool) -> Set<Int> {
  file = if is_prose {
    "[^2][^1]\nWages fell.\n{words}\n\n[^1]: a\n[^2]: b\n"
  } else {
    file_of([words, "b"], [2, 1])
  }

  outcome = renumber(file, Settings { references: true })
  expect outcome.text.contains(words)
  Set.of(outcome.remarks.filter(remark => remark.needs_attention).map(remark => remark.line))
}

test "a reference after a page stays, with a warning if it has a direction" {
  words = each("See p. 45, n. 1 above.", "Wages fell (see above, p. 45 n. 1).")
  expect warned_lines(words, is_prose: each(false, true)) == Set.of([3])
}
