// Checks that a work counts as a source even if it's cited without a page.
import ./helpers { expect_mended, reordered, warnings }
import ./notes

test "an ibid. after two works quotes them both, and is warned of" {
  (both, lee) = ("Smith, *Mills*, 45; Jones, *Owners*, 9", "Lee, *Looms*, 2.")
  old_notes: List<Text> = ["{both}.", "Ibid., 12.", lee]
  expect reordered(old_notes, [1, 3, 2]) == ["{both}.", lee, "[source unclear: {both}], 12."]
  expect warnings(old_notes, [1, 3, 2])
    == ["note [^2], now [^3], {notes.Doubt.unclear_source.message}"]
}

test "a second work with no page is a second source" {
  expect reordered(["A, 4.", "Ibid.", "A, 4. Jones, *Owners*."], [1, 3, 2]).last() != "Ibid."
  expect reordered(["A, 4.", "Jones, *Owners*; ibid., 5."], [2, 1])[0]
    == "Jones, *Owners*; ibid., 5."
  expect warnings(["A, 4.", "Jones, *Owners*; ibid., 5."], [2, 1])
    == ["note [^2], now [^1], {notes.Doubt.inner_ibid.message}"]
}

test "however a work is named and joined on, an ibid. after it isn't given another source" {
  work =
    "{each("Jones", "É. Zola", "J. H. Émery")}, {each("*Owners*", "_Owners_", "<i>Owners</i>")}"
  joiner = each(". ", "; ", ";", ", and ")
  for first in ["A, 4", "Ibid., 4"] {
    moved = reordered(["A, 1.", "{first}{joiner}{work}.", "Ibid., 5."], [3, 1, 2])[0]
    expect moved.starts_with("[source unclear")
  }

  note = "{work}{joiner}ibid., 5."
  expect reordered(["A, 4.", note], [2, 1])[0] == note
}

test "a quotation, or an essay that's in the same book, isn't another source" {
  lead = each("According to Jones, “it fell.” ", "Jones, “Owners,” in ", "Jones, *Owners*, in ")
  expect reordered(["A, 4.", "{lead}ibid., 5."], [2, 1])[0] == "{lead}A, 5."
  expect reordered(["A, 4. However, “it fell.”", "Ibid., 5."], [2, 1])[0] == "A, 5."
}

test "an ibid. after an author and a year in its own note isn't given to the note before" {
  (smith, lee, green) = ("Smith, *Mills*, 45.", "Lee, *Looms*, 2.", "Green, *Hands*, 7.")
  (jones, brown) = ("Jones (1985) disagrees; see ibid., 9.", "Brown 1985; ibid., 4.")
  (wages, hume) = ("Wages fell in 1850; see", "Hume, *History*, 20.")
  old_notes: List<Text> = [smith, jones, lee, "{wages} ibid., 7.", green, brown, hume]
  order: List<Int> = [1, 3, 2, 5, 4, 7, 6]
  expect reordered(old_notes, order)
    == [smith, lee, jones, green, "{wages} Lee, *Looms*, 7.", hume, brown]
  message = notes.Doubt.inner_ibid.message
  expect warnings(old_notes, order)
    == ["note [^2], now [^3], {message}", "note [^6], now [^7], {message}"]
}

// In each of these, the @ is an author's name.
const ways_to_cite: List<Text> = [
  "@, *Owners*, disagrees;",
  "@ (1985) disagrees;",
  "@ (1985a) disagrees.",
  "Roe v. @, 410 U.S. 113 (1973);",
  "@ 1985;",
  "@\u{a0}2019b;",
  "@, 1985;",
  "@'s *Owners* disagrees;",
  "@’s _Owners_ disagrees:",
  "@' <i>Owners</i> disagrees.",
]

test "however its own note cites a work before it, an ibid. is left alone, with a warning" {
  name = each("Jones", "de Vries", "Özbek", "O'Neil", "Mayhew")
  work = each(ways_to_cite).replace("@", name)
  for rest in ["{work} see ibid., 9.", "Wages fell, but {work} *Ibid.* at 9."] {
    old_notes: List<Text> = ["*A*, 4.", rest, rest, "Ibid., 5."]
    new_notes = reordered(old_notes, [2, 3, 1, 4])
    expect new_notes[..2] == [rest, rest] and new_notes[3].starts_with("[source unclear")
    expect warnings(old_notes, [2, 3, 1, 4])[0]
      == "note [^2], now [^1], {notes.Doubt.inner_ibid.message}"
  }
}

test "a year or italics in a remark don't keep an ibid. from the note before" {
  lead = each(
    "Wages fell in 1850;",
    "Wages fell in May 1850;",
    "Wages fell in mid-Sept. 1850;",
    "Wages fell (in 1850);",
    "Wages fell (1850–60);",
    "Wages fell in été 1850;",
    "By Easter 1850 they fell;",
    "Leeds had 12000;",
    "“Jones (1985) lies,” he says;",
    "The owner's *own* wages fell;",
    "It's *very* low;",
    "Jones's wages *fell*;",
  )
  expect_mended(["*A*, 4.", "{lead} see ibid., 9."], [2, 1], ["{lead} see *A*, 9.", "*A*, 4."])
}

test "however it's cited, a work that's in ibid. is part of the one before" {
  lead = each("Jones (1985), in", "Jones's *Owners* is in", "Jones 1985; quoted in")
  expect_mended(["*A*, 4.", "{lead} ibid., 9."], [2, 1], ["{lead} *A*, 9.", "*A*, 4."])
}
