// Checks that an ibid. keeps the larger units of a place such as "ch. 2, §4".
import ./helpers { expect_mended }

test "an ibid. that gives a section doesn't stay after another chapter" {
  chapter_2 = "Locke, *Essay*, bk. 2, ch. 2, §4."
  chapter_3 = "Locke, *Essay*, bk. 2, ch. 3, §1."
  expect_mended(
    [chapter_2, "Ibid., §5.", chapter_3],
    [1, 3, 2],
    [chapter_2, chapter_3, "Locke, *Essay*, bk. 2, ch. 2, §5."],
  )
}

test "a column keeps its page, and a page keeps its part but not its chapter" {
  times = "*The Times*, 4 May 1850, p. 2, col. 1."
  smith = "Smith, *Mills*, pt. 2, p. 45."
  jones = "Jones, *Owners*, ch. 3, p. 9."
  expect_mended(
    [times, "Ibid., col. 4.", smith, "Ibid., p. 46.", jones, "Ibid., p. 80."],
    [1, 3, 5, 2, 4, 6],
    [
      times,
      smith,
      jones,
      "*The Times*, 4 May 1850, p. 2, col. 4.",
      "Smith, *Mills*, pt. 2, p. 46.",
      "Jones, *Owners*, p. 80.",
    ],
  )
}
