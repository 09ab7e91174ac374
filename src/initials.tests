// Checks that an author's initial before a year isn't taken for the label of a page.
import ./helpers { expect_mended }

test "an initial P. or F. before a year doesn't make two works one" {
  (making, customs) = ("Thompson, E. P. 1963, 45.", "Thompson, E. P. 1991, 7.")
  mills = "Smith, F. 1990. *Mills*. London: Penguin"
  expect_mended(
    [making, "Ibid., 50.", customs, "{mills}.", "Ibid., 12."],
    [1, 4, 3, 2, 5],
    [making, "{mills}.", customs, "Thompson, E. P. 1963, 50.", "{mills}, 12."],
  )
}
