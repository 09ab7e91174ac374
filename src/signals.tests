// Checks notes that put a signal and its shorthand in one run of italics, as law journals do.
import ./helpers { warnings }
import ./notes

test "an id. or a supra is warned of when it shares its signal's italics" {
  note = each("*See id.* at 5.", "*See supra* text accompanying notes 1–2.")
  expect warnings(["Smith, *Mills*, 45.", note, "Jones, *Owners*, 9."], [1, 3, 2])
    == ["note [^2], now [^3], {notes.Doubt.cross_reference.message}"]
}
