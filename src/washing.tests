// Panning and digging, as the player sees them.
import ./helpers { play }

test "pans try each patch in turn" {
  expect play(7, "pan").last_answer().contains("from the head")
  expect play(7, "pan, pan").last_answer().contains("from the middle")
  expect play(7, "pan middle, pan, pan").last_answer().contains("from the tail")
  expect play(7, "pan, up, pan").last_answer().contains("from the head")
}

// Each site is three steps below a vein, and its last pan is half coarse only through rounding.
test "worked-out gravel doesn't look rough far from a vein" {
  (seed, before, pans) = each((942, "c2", 135), (3623, "a6, stake, build, dig 2", 86))
  answer = play(u32(seed), before + ", pan tail".repeat(pans)).last_answer()
  expect answer.contains("1 coarse grain, 4 flakes, 3 specks. In all, 96 mg.\nIt's worn")
}
