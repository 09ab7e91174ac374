// Checks the words that go on after a full note's place, as in "Diary, p. 45, Smith Papers".
import ./helpers { expect_mended, reordered, warnings }

const smith = "Diary, p. 45, Smith Papers."

test "an ibid. doesn't stay after the diary in another collection" {
  old_notes: List<Text> = [smith, "Ibid., p. 50.", "Diary, p. 7, Jones Papers."]
  expect reordered(old_notes, [1, 3, 2]) == [smith, old_notes[2], "Diary, p. 50."]
  advice = "but check whether it needs \"Smith Papers\""
  expect warnings(old_notes, [1, 3, 2])
    == ["note [^2], now [^3], is spelled out, {advice}: Diary, p. 50."]
}

test "it stays after the same collection, and a remark on emphasis isn't one" {
  (same, lee) = ("Diary, p. 7, Smith Papers.", "Lee, *Looms*, 2 (Lee's emphasis).")
  expect_mended(
    [smith, "Ibid., p. 50.", same, lee, "Ibid., 8."],
    [1, 4, 3, 2, 5],
    [smith, lee, same, "Ibid., p. 50.", "Lee, *Looms*, 8."],
  )
}
