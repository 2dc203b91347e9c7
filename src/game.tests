import random
import ./helpers { likely_line, marks_at, play }
import ./river { SiteId }

test "up keeps to the stream past every fork, and both ends stop a walk" {
  expect play(7, "up, ".repeat(7) + "up").last_answer().contains("| at A9 | 142 meals |")
  expect play(7, "up, ".repeat(8) + "up").last_answer() == "The stream begins here."
  expect play(7, "up, up, down").last_answer().contains("| at A2 | 147 meals |")
  expect play(7, "down").last_answer().starts_with("Only the sea")
}

test "pans try each patch in turn" {
  expect play(7, "pan").last_answer().contains("from the head")
  expect play(7, "pan, pan").last_answer().contains("from the middle")
  expect play(7, "pan middle, pan, pan").last_answer().contains("from the tail")
  expect play(7, "pan, up, pan").last_answer().contains("from the head")
}

// Lets the tests of other modules see what the game keeps from the player.
pub fn summer_of(game: Game) -> read Summer { game.summer }

test "mistakes, refusals and looking around cost nothing" {
  lines = "dance, dig, build, shaft, mine, go a1, down, look, help, map, notes, undo"
  expect play(7, each(lines.split_text(", ").list())).game == Game(7)
}

test "a dig that's too long says how much food is left" {
  expect play(7, "stake, dig 50").last_answer()
    == "Too few meals. You have food for 149 steps or pans, or 49 days of heavy work."
}

test "any orders can be played through to autumn, in lines that fit a terminal" (
  seed: u32,
  given: List<Order>,
) {
  var game = Game(seed)
  sites = game.summer.field.river.sites.size
  for order in given {
    answer = game.obey(if order is :go(site) { :go(site % sites) } else { order })
    expect answer.lines().all(line => line.char_count() < 80)
    if game.summer.is_over() { break }
  }

  expect game.ending().lines().all(line => line.char_count() < 80)
}

test "the status line fits a terminal with a heavy pouch" {
  answer = play(7, "a4, stake, dig 14").last_answer()
  expect answer.ends_with(" g]") and answer.lines().all(line => line.char_count() < 80)
}

// Each site is three steps below a vein, and its last pan is half coarse only through rounding.
test "worked-out gravel doesn't look rough far from a vein" {
  (seed, before, pans) = each((942, "c2", 135), (3623, "a6, stake, build, dig 2", 86))
  answer = play(u32(seed), before + ", pan tail".repeat(pans)).last_answer()
  expect answer.contains("1 coarse grain, 4 flakes, 3 specks. In all, 96 mg.\nIt's worn")
}

test "the status line counts the days, and what's left on the mule" {
  answer = play(7, "f4, pan, stake, build, dig 10").last_answer()
  expect answer.ends_with(
    "[Day 19 | at F4 | 100 meals | 2 stakes | nails for 1 trough | pouch 258.9 g]"
  )
}

test "looking around names the sites above and below" {
  answer = play(7, "a3, look").last_answer()
  expect answer.contains(
    "  Up:   A4 (slow bend), or the fork to C1 (bedrock ledge)\n  Down: A2 (gravel bar)\n"
  )
}

test "each refusal gives its own reason" {
  (lines, reason) = each(
    ("a1", "You're already there."),
    ("stake, stake", "This site is already your claim."),
    ("stake, up, stake, up, stake, up, stake", "You've driven all of your stakes."),
    ("dig", "You can only dig or build on a claim that you've staked."),
    ("stake, build, build", "You already have a trough here."),
    (
      "stake, build, up, stake, build, up, stake, build",
      "You have no nails left for another trough.",
    ),
    ("trench, trench", "You've already cut a trench here."),
    ("f4, trench, stake, mine", "You can only mine where you've sunk a shaft."),
  )
  expect play(7, lines).last_answer() == reason
}

test "a trench tells what it found, and so does arriving or looking there later" {
  (site, found, recalled) = each(
    ("f3", ". Barren rock: there's no vein at F3.", "found barren rock"),
    (
      "g2",
      ", and strike a lesser vein!\nYou pick 2.0 g out of the quartz.",
      "struck a lesser vein",
    ),
    (
      "f4",
      ", and strike the mother lode!\nYou pick 4.0 g out of the quartz.",
      "struck the mother lode",
    ),
  )
  trenched = play(7, "{site}, trench").last_answer()
  expect trenched.starts_with("You cut a trench across the hillside{found}\n[")
  expect not play(7, "{site}, trench, down").last_answer().contains("trench")
  for answer in [
    play(7, "{site}, trench, look").last_answer(),
    play(7, "{site}, trench, down, {site}").last_answer(),
  ] {
    expect answer.replace("\n", " ").contains(". Your trench {recalled}.   Up:")
  }
}

test "a trench strikes a vein exactly where autumn shows one, and of the same kind" (seed: u32) {
  spring = Game(seed)
  page = spring.ending()
  for site in spring.summer.field.river.sites {
    var game = copy spring
    _ = game.answer(site.label())
    answer = game.answer("trench")
    expect answer.contains("Barren rock") == (marks_at(site.label(), page).pin is none)
    for kind in ["mother lode", "lesser vein"] {
      expect answer.contains("{kind}!") == page.contains("\n{site.label()}  {kind} ")
    }
  }
}

// River 7 has veins at F4, G2 and A9. Most of these games have later reasons to refuse as well.
test "a shaft is refused for the first reason that applies" {
  two_troughs = "stake, build, up, stake, build"
  (before, reason) = each(
    ("{two_troughs}, dig 40, up", "You can only dig or build on a claim that you've staked."),
    ("f4, trench", "You can only dig or build on a claim that you've staked."),
    ("{two_troughs}, f4, stake, dig 39", "A shaft needs a vein that your trench has struck."),
    ("f4, trench, down, trench, stake", "A shaft needs a vein that your trench has struck."),
    ("f4, trench, stake, shaft, build, dig 39", "You already have a shaft here."),
    ("{two_troughs}, f4, trench, stake, dig 38", "You have no nails left for a shaft."),
    (
      "f4, trench, stake, dig 43",
      "Too few meals. You have food for 8 steps or pans, or 2 days of heavy work.",
    ),
  )
  expect play(7, "{before}, shaft").last_answer() == reason
}

test "shafts and troughs share the nails" {
  one_shaft = "f4, trench, stake, shaft"
  expect play(7, one_shaft).last_answer() == """
    After 3 days of blasting and timbering, your shaft is down to the ore.
    [Day 10 | at F4 | 128 meals | 2 stakes | nails for 1 trough | pouch 4.0 g]
    """

  both = "{one_shaft}, {each("build", "g2, trench, stake, shaft")}"
  expect play(7, both).last_answer().contains("| nails for 0 troughs |")
  expect play(7, "{both}, a9, trench, stake, shaft").last_answer()
    == "You have no nails left for a shaft."
  expect play(7, "{both}, a9, stake, build").last_answer()
    == "You have no nails left for another trough."
}

test "mining is reported as a dig is, and a trough makes no difference to it" {
  sunk = "f4, trench, stake, shaft, {each("look", "build")}"
  one_day = play(7, "{sunk}, mine").last_answer()
  expect one_day.starts_with("You mine for 1 day, and crush 40.5 g from the ore.\n[")
  expect play(7, "{sunk}, mine, mine 4").last_answer().starts_with("""
    You mine for 4 days, and crush 125.5 g from the ore. Day by day: 36.5 g,
    32.8 g, 29.5 g, 26.6 g.
    [
    """)
}

test "looking tells of the claim, the trough, the trench and then the shaft" {
  expect play(7, "f4, trench, stake, shaft, build, look").last_answer().starts_with("""
    F4, on the Fox. The current slows around a wide bend, and drops what it
    carries. This is your claim. Your trough stands ready. Your trench struck the
    mother lode. Your shaft stands ready.
    """)
}

// Each order with all of its spellings, the long form first. Walks go to `site`.
fn spellings(river: River, site: SiteId) -> List<(Order, Text)> {
  label = river.label(site)
  [
    (:go(site), "go {label}, {label}"),
    (:up, "up, u, go up"),
    (:down, "down, d, go down"),
    (:pan(none), "pan, p"),
    (:pan(:head), "pan head, p head"),
    (:pan(:middle), "pan middle, p middle"),
    (:pan(:tail), "pan tail, p tail"),
    (:stake, "stake, claim, stake claim"),
    (:build, "build, build trough"),
    (:dig(1), "dig 1, dig"),
    (:trench, "trench"),
    (:shaft, "shaft, build shaft"),
    (:mine(1), "mine 1, mine"),
    (:look, "look, l"),
    (:map, "map, m"),
    (:notes, "notes, n, notebook"),
    (:help, "help, ?"),
    (:undo, "undo"),
    (:home, "home, quit, go home"),
  ]
}

test "all summer, every spelling gets its order's answer and leaves the same game" (
  seed: u32,
  whim: u32,
) {
  var game = Game(seed), rng = random.new(whim)
  river = game.summer.field.river
  while not game.is_over() {
    for (order, lines) in spellings(river, rng.below(river.sites.size)) {
      var obeyed = copy game
      answer = obeyed.obey(order)
      expect obeyed.has_gone_home == (order == :home)
      for line in lines.split_text(", ") {
        var typed = copy game
        expect typed.answer(if rng.below(2) == 0 { line } else { line.upper_ascii() }) == answer
        expect typed == obeyed
      }
    }

    _ = game.answer(likely_line(game.summer, edit rng))
  }
}
