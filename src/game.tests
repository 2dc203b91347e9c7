fn last_answer(lines: [Str]) -> Text {
  var game = Game(7), answer = ""
  for line in lines { answer = game.answer(line) }
  answer
}

test "up keeps to the stream past every fork, and both ends stop a walk" {
  expect last_answer(["up"; 8]).contains("| at A9 | 142 meals |")
  expect last_answer(["up"; 9]) == "The stream begins here."
  expect last_answer(["up", "up", "down"]).contains("| at A2 | 147 meals |")
  expect last_answer(["down"]).starts_with("Only the sea")
}

test "pans try each patch in turn" {
  expect last_answer(["pan"]).contains("from the head")
  expect last_answer(["pan", "pan"]).contains("from the middle")
  expect last_answer(["pan middle", "pan", "pan"]).contains("from the tail")
  expect last_answer(["pan", "up", "pan"]).contains("from the head")
}

test "mistakes, refusals and looking around cost nothing" {
  var game = Game(7)
  _ = game.answer(each("dance", "dig", "build", "go a1", "down", "look", "help", "map", "notes"))
  expect game == Game(7)
}

test "a dig that's too long says how much food is left" {
  expect last_answer(["stake", "dig 50"])
    == "Too few meals. You have food for 149 steps or pans, or 49 days of heavy work."
}

test "any orders can be played through to autumn, in lines that fit a terminal" (
  seed: u32,
  given: List<Order>,
) {
  var game = Game(seed)
  sites = game.summer.field.river.sites.size
  for order in given {
    answer = game.obey(if order is :go(site) { :go(site % sites) } else { order })
    expect answer.lines().all(line => line.char_count() < 80)
    if game.summer.is_over() { break }
  }

  expect game.ending().lines().all(line => line.char_count() < 80)
}

test "the status line fits a terminal with a heavy pouch" {
  answer = last_answer(["a4", "stake", "dig 14"])
  expect answer.ends_with(" g]") and answer.lines().all(line => line.char_count() < 80)
}

// Each site is three steps below a vein, and its last pan is half coarse only through rounding.
test "worked-out gravel doesn't look rough far from a vein" {
  (seed, site, trough_days, pans) = each((942, "c2", 0, 135), (3623, "a6", 2, 86))
  var game = Game(u32(seed)), answer = game.answer(site)
  if trough_days > 0 {
    for line in ["stake", "build", "dig {trough_days}"] { _ = game.answer(line) }
  }

  for _ in 0..pans { answer = game.answer("pan tail") }
  expect answer.contains("1 coarse grain, 4 flakes, 3 specks. In all, 96 mg.\nIt's worn")
}
