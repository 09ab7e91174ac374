// Checks that a remark isn't taken in silence for a page or a source.
import ./helpers { expect_mended }

test "a remark on emphasis doesn't take the place of the page" {
  expect_mended(
    ["Smith, *Mills*, 45.", "Ibid., Smith's emphasis.", "Jones, *Owners*, 9."],
    [1, 3, 2],
    ["Smith, *Mills*, 45.", "Jones, *Owners*, 9.", "Smith, *Mills*, 45, Smith's emphasis."],
  )
}
