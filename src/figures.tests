// Checks that a volume or a date in plain figures is kept.
import ./helpers { expect_mended }

test "an ibid. keeps a volume or a date in plain figures" {
  (twelve, thirty) = ("*Annual Register*, 12, p. 45.", "*Annual Register*, 30, p. 7.")
  (may, august) = ("*The Times*, 4.5.1850, p. 3.", "*The Times*, 9.8.1871, p. 2.")
  expect_mended(
    [twelve, "Ibid., p. 50.", thirty, may, "Ibid., p. 5.", august],
    [1, 3, 2, 4, 6, 5],
    [twelve, thirty, "*Annual Register*, 12, p. 50.", may, august, "*The Times*, 4.5.1850, p. 5."],
  )
}
