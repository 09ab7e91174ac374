// Checks that a work counts as a source even if it's cited without a page.
import ./helpers { reordered, warnings }
import ./notes

test "a second work with no page is a second source" {
  expect reordered(["A, 4.", "Ibid.", "A, 4. Jones, *Owners*."], [1, 3, 2]).last() != "Ibid."
  expect reordered(["A, 4.", "Jones, *Owners*; ibid., 5."], [2, 1])[0]
    == "Jones, *Owners*; ibid., 5."
  expect warnings(["A, 4.", "Jones, *Owners*; ibid., 5."], [2, 1])
    == ["note [^2], now [^1], {notes.Doubt.inner_ibid.message}"]
}
