// What the player is told when work is refused, and which reason comes first. The same rules are
// tested without their words in summer.tests, and a refused undo is in undoing.tests.
import ./game { Game }
import ./helpers { play }

test "mistakes, refusals and looking around cost nothing" {
  lines = "dance, dig, build, shaft, mine, go a1, down, look, help, map, notes, undo"
  expect play(7, each(lines.split_text(", ").list())).game == Game(7)
}

test "each refusal gives its own reason" {
  (lines, reason) = each(
    ("a1", "You're already there."),
    ("stake, stake", "This site is already your claim."),
    ("stake, up, stake, up, stake, up, stake", "You've driven all of your stakes."),
    ("dig", "You can only dig or build on a claim that you've staked."),
    ("stake, build, build", "You already have a trough here."),
    (
      "stake, build, up, stake, build, up, stake, build",
      "You have no nails left for another trough.",
    ),
    ("trench, trench", "You've already cut a trench here."),
    ("f4, trench, stake, mine", "You can only mine where you've sunk a shaft."),
  )
  expect play(7, lines).last_answer() == reason
}

test "a dig that's too long says how much food is left" {
  expect play(7, "stake, dig 50").last_answer()
    == "Too few meals. You have food for 149 steps or pans, or 49 days of heavy work."
}

// River 7 has veins at F4, G2 and A9. Most of these games have later reasons to refuse as well.
test "a shaft is refused for the first reason that applies" {
  two_troughs = "stake, build, up, stake, build"
  (before, reason) = each(
    ("{two_troughs}, dig 40, up", "You can only dig or build on a claim that you've staked."),
    ("f4, trench", "You can only dig or build on a claim that you've staked."),
    ("{two_troughs}, f4, stake, dig 39", "A shaft needs a vein that your trench has struck."),
    ("f4, trench, down, trench, stake", "A shaft needs a vein that your trench has struck."),
    ("f4, trench, stake, shaft, build, dig 39", "You already have a shaft here."),
    ("{two_troughs}, f4, trench, stake, dig 38", "You have no nails left for a shaft."),
    (
      "f4, trench, stake, dig 43",
      "Too few meals. You have food for 8 steps or pans, or 2 days of heavy work.",
    ),
  )
  expect play(7, "{before}, shaft").last_answer() == reason
}

test "refusals and mistakes on the way to a shaft" {
  orders = "mine, shaft, go f3, stake, shaft, mine, trench, trench, shaft, up, shaft, stake, "
    + "shaft, mine 2, trench, trench, mine, build shaft, shaft, mine 0, mine lots, "
    + "mine 2 days, mine 50, home"
  told = play(7, orders).transcript()
  expect told.contains("""
    A shaft needs a vein that your trench has struck.

    You can only mine where you've sunk a shaft.

    You cut a trench across the hillside. Barren rock: there's no vein at F3.
    [Day 6 | at F3 | 138 meals | 2 stakes | nails for 2 troughs | pouch 0 mg]

    You've already cut a trench here.

    A shaft needs a vein that your trench has struck.
    """)

  expect told.contains("""
    You've already cut a trench here.

    You can only mine where you've sunk a shaft.

    After 3 days of blasting and timbering, your shaft is down to the ore.
    [Day 11 | at F4 | 124 meals | 1 stake | nails for 1 trough | pouch 4.0 g]

    You already have a shaft here.

    Mine for how many days? Give a number that a summer can hold, as in: mine 5

    Mine for how many days? Give a number that a summer can hold, as in: mine 5

    That's no order I know. Type help for the list.

    Too few meals. You have food for 124 steps or pans, or 41 days of heavy work.
    """)

  expect told.contains("""
    The whole river    3,334.4 g     4.0 g    3,330.3 g

    You take home 4.0 g of gold.
    With this map in spring, a shaft at F4 and a trough at F4 would have yielded
    684.2 g. You got 0% of that.
    You go home with blisters and a story.
    """)
}

test "two troughs leave no nails for a shaft" {
  orders = "go d2, stake, build, down, stake, build, go d3, trench, stake, shaft, mine, "
    + "dig 38, help, home"
  told = play(1, orders).transcript()
  expect told.contains("""
    You have no nails left for a shaft.

    You can only mine where you've sunk a shaft.

    You dig for 38 days, and wash 43.8 g by hand. Day by day: 2.2 g, 2.1 g, 2.0 g,
    1.9 g, 1.9 g, 1.8 g, 1.7 g, 1.6 g, 1.6 g, 1.5 g, 1.5 g, 1.4 g, 1.3 g, 1.2 g,
    1.2 g, 1.1 g, 1.1 g, 1.1 g, 1.0 g, 1.0 g, 1.0 g, 918 mg, 866 mg, 856 mg,
    806 mg, 794 mg, 794 mg, 744 mg, 744 mg, 694 mg, 644 mg, 634 mg, 634 mg,
    534 mg, 534 mg, 522 mg, 472 mg, 472 mg.
    [Day 51 | at D3 | 4 meals | 0 stakes | nails for 0 troughs | pouch 47.6 g]
    """)

  expect told.contains("""
    The whole river    1,735.1 g    47.6 g    1,687.5 g

    You take home 47.6 g of gold.
    With this map in spring, a shaft at D3 and a trough at D2 would have yielded
    563.2 g. You got 8% of that.
    It will just about settle your bill at the store.
    """)
}

test "refusals on the way to the last stake, with orders in their other spellings" {
  orders = "down, go a1, stake, claim, build trough, build, up, stake claim, up, claim, up, "
    + "stake, dig, map, notebook, go home"
  told = play(7, orders).transcript()
  expect told.starts_with("""
    Only the sea lies below. Type home to leave.

    You're already there.

    You drive a stake and carve your name on it. A1 is yours to dig.
    [Day 1 | at A1 | 149 meals | 2 stakes | nails for 2 troughs | pouch 0 mg]

    This site is already your claim.

    After 3 days of sawing and hammering, water runs down your trough.
    [Day 4 | at A1 | 140 meals | 2 stakes | nails for 1 trough | pouch 0 mg]

    You already have a trough here.
    """)

  expect told.contains("""
    [Day 7 | at A4 | 135 meals | 0 stakes | nails for 1 trough | pouch 0 mg]

    You've driven all of your stakes.

    You can only dig or build on a claim that you've staked.
    """)

  expect told.contains("""
    A1#   bedrock ledge  -     -       -     -
    A2+   gravel bar     -     -       -     -
    A3+   slow bend      -     -       -     -

    You load the mule and turn for home.
    """)
}
