// Checks that a work counts as a source even if it's cited without a page.
import ./helpers { reordered, warnings }
import ./notes

test "a second work with no page is a second source" {
  expect reordered(["A, 4.", "Ibid.", "A, 4. Jones, *Owners*."], [1, 3, 2]).last() != "Ibid."
  expect reordered(["A, 4.", "Jones, *Owners*; ibid., 5."], [2, 1])[0]
    == "Jones, *Owners*; ibid., 5."
  expect warnings(["A, 4.", "Jones, *Owners*; ibid., 5."], [2, 1])
    == ["note [^2], now [^1], {notes.Doubt.inner_ibid.message}"]
}

test "however a work is named and joined on, an ibid. after it isn't given another source" {
  work =
    "{each("Jones", "É. Zola", "J. H. Émery")}, {each("*Owners*", "_Owners_", "<i>Owners</i>")}"
  joiner = each(". ", "; ", ";", ", and ")
  for first in ["A, 4", "Ibid., 4"] {
    moved = reordered(["A, 1.", "{first}{joiner}{work}.", "Ibid., 5."], [3, 1, 2])[0]
    expect moved.starts_with("[source unclear")
  }

  note = "{work}{joiner}ibid., 5."
  expect reordered(["A, 4.", note], [2, 1])[0] == note
}

test "a quotation, or an essay that's in the same book, isn't another source" {
  lead = each("According to Jones, “it fell.” ", "Jones, “Owners,” in ", "Jones, *Owners*, in ")
  expect reordered(["A, 4.", "{lead}ibid., 5."], [2, 1])[0] == "{lead}A, 5."
  expect reordered(["A, 4. However, “it fell.”", "Ibid., 5."], [2, 1])[0] == "A, 5."
}

test "an ibid. after an author and a year in its own note isn't given to the note before" {
  (smith, lee, green) = ("Smith, *Mills*, 45.", "Lee, *Looms*, 2.", "Green, *Hands*, 7.")
  (jones, brown) = ("Jones (1985) disagrees; see ibid., 9.", "Brown 1985; ibid., 4.")
  (wages, hume) = ("Wages fell in 1850; see", "Hume, *History*, 20.")
  old_notes: List<Text> = [smith, jones, lee, "{wages} ibid., 7.", green, brown, hume]
  order: List<Int> = [1, 3, 2, 5, 4, 7, 6]
  expect reordered(old_notes, order)
    == [smith, lee, jones, green, "{wages} Lee, *Looms*, 7.", hume, brown]
  message = notes.Doubt.inner_ibid.message
  expect warnings(old_notes, order)
    == ["note [^2], now [^3], {message}", "note [^6], now [^7], {message}"]
}
