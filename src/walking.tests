// Walking the banks and looking around, with the status line that follows.
import ./helpers { play }

test "up keeps to the stream past every fork, and both ends stop a walk" {
  expect play(7, "up, ".repeat(7) + "up").last_answer().contains("| at A9 | 142 meals |")
  expect play(7, "up, ".repeat(8) + "up").last_answer() == "The stream begins here."
  expect play(7, "up, up, down").last_answer().contains("| at A2 | 147 meals |")
  expect play(7, "down").last_answer().starts_with("Only the sea")
}

test "looking around names the sites above and below" {
  answer = play(7, "a3, look").last_answer()
  expect answer.contains(
    "  Up:   A4 (slow bend), or the fork to C1 (bedrock ledge)\n  Down: A2 (gravel bar)\n"
  )
}

test "looking tells of the claim, the trough, the trench and then the shaft" {
  expect play(7, "f4, trench, stake, shaft, build, look").last_answer().starts_with("""
    F4, on the Fox. The current slows around a wide bend, and drops what it
    carries. This is your claim. Your trough stands ready. Your trench struck the
    mother lode. Your shaft stands ready.
    """)
}

test "the status line counts the days, and what's left on the mule" {
  answer = play(7, "f4, pan, stake, build, dig 10").last_answer()
  expect answer.ends_with(
    "[Day 19 | at F4 | 100 meals | 2 stakes | nails for 1 trough | pouch 258.9 g]"
  )
}

test "the status line fits a terminal with a heavy pouch" {
  answer = play(7, "a4, stake, dig 14").last_answer()
  expect answer.ends_with(" g]") and answer.lines().all(line => line.char_count() < 80)
}
