// Panning and digging, as the player sees them.
import ./helpers { play }

test "pans try each patch in turn" {
  expect play(7, "pan").last_answer().contains("from the head")
  expect play(7, "pan, pan").last_answer().contains("from the middle")
  expect play(7, "pan middle, pan, pan").last_answer().contains("from the tail")
  expect play(7, "pan, up, pan").last_answer().contains("from the head")
}

// Each site is three steps below a vein, and its last pan is half coarse only through rounding.
test "worked-out gravel doesn't look rough far from a vein" {
  (seed, before, pans) = each((942, "c2", 135), (3623, "a6, stake, build, dig 2", 86))
  answer = play(u32(seed), before + ", pan tail".repeat(pans)).last_answer()
  expect answer.contains("1 coarse grain, 4 flakes, 3 specks. In all, 96 mg.\nIt's worn")
}

test "a dig can work the gravel out, and then says that there's nothing to be had" {
  told = play(0, "go b1, stake, build, dig 44, pan, dig 2, dig, notes, map").transcript()
  expect told.contains("""
    You dig for 44 days, and wash 4.5 g through the trough. Day by day: 590 mg,
    538 mg, 470 mg, 414 mg, 380 mg, 286 mg, 246 mg, 216 mg, 188 mg, 160 mg,
    154 mg, 130 mg, 104 mg, 100 mg, 76 mg, 72 mg, 72 mg, 58 mg, 54 mg, 54 mg,
    30 mg, 30 mg, 20 mg, 18 mg, 18 mg, 18 mg, 14 mg, 14 mg, 2 mg, 2 mg, 2 mg,
    2 mg, 2 mg, 2 mg, 0 mg, 0 mg, 0 mg, 0 mg, 0 mg, 0 mg, 0 mg, 0 mg, 0 mg, 0 mg.
    There's nothing to be had here that way.
    [Day 49 | at B1 | 6 meals | 2 stakes | nails for 1 trough | pouch 4.5 g]

    You swirl gravel from the head down to black sand. No color.
    [Day 50 | at B1 | 5 meals | 2 stakes | nails for 1 trough | pouch 4.5 g]

    Too few meals. You have food for 5 steps or pans, or 1 day of heavy work.

    You dig for 1 day, and wash 0 mg through the trough. There's nothing to be had
    here that way.
    [Day 51 | at B1 | 2 meals | 2 stakes | nails for 1 trough | pouch 4.5 g]

    The latest pan from each patch:
    Site  Ground  Head      Middle  Tail  Dug
    B1#   rapids  no color  -       -     4.5 g
    """)
  expect told.contains("\nB1# rapids             5.4 g     4.5 g       952 mg\n")
}
