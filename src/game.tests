import random
import ./helpers { likely_line, play }
import ./river { SiteId }

test "up keeps to the stream past every fork, and both ends stop a walk" {
  expect play(7, "up, ".repeat(7) + "up").last_answer().contains("| at A9 | 142 meals |")
  expect play(7, "up, ".repeat(8) + "up").last_answer() == "The stream begins here."
  expect play(7, "up, up, down").last_answer().contains("| at A2 | 147 meals |")
  expect play(7, "down").last_answer().starts_with("Only the sea")
}

test "pans try each patch in turn" {
  expect play(7, "pan").last_answer().contains("from the head")
  expect play(7, "pan, pan").last_answer().contains("from the middle")
  expect play(7, "pan middle, pan, pan").last_answer().contains("from the tail")
  expect play(7, "pan, up, pan").last_answer().contains("from the head")
}

// Lets the tests of other modules see what the game keeps from the player.
pub fn summer_of(game: Game) -> read Summer { game.summer }

test "any orders can be played through to autumn, in lines that fit a terminal" (
  seed: u32,
  given: List<Order>,
) {
  var game = Game(seed)
  sites = game.summer.field.river.sites.size
  for order in given {
    answer = game.obey(if order is :go(site) { :go(site % sites) } else { order })
    expect answer.lines().all(line => line.char_count() < 80)
    if game.summer.is_over() { break }
  }

  expect game.ending().lines().all(line => line.char_count() < 80)
}

test "the status line fits a terminal with a heavy pouch" {
  answer = play(7, "a4, stake, dig 14").last_answer()
  expect answer.ends_with(" g]") and answer.lines().all(line => line.char_count() < 80)
}

// Each site is three steps below a vein, and its last pan is half coarse only through rounding.
test "worked-out gravel doesn't look rough far from a vein" {
  (seed, before, pans) = each((942, "c2", 135), (3623, "a6, stake, build, dig 2", 86))
  answer = play(u32(seed), before + ", pan tail".repeat(pans)).last_answer()
  expect answer.contains("1 coarse grain, 4 flakes, 3 specks. In all, 96 mg.\nIt's worn")
}

test "the status line counts the days, and what's left on the mule" {
  answer = play(7, "f4, pan, stake, build, dig 10").last_answer()
  expect answer.ends_with(
    "[Day 19 | at F4 | 100 meals | 2 stakes | nails for 1 trough | pouch 258.9 g]"
  )
}

test "looking around names the sites above and below" {
  answer = play(7, "a3, look").last_answer()
  expect answer.contains(
    "  Up:   A4 (slow bend), or the fork to C1 (bedrock ledge)\n  Down: A2 (gravel bar)\n"
  )
}

test "looking tells of the claim, the trough, the trench and then the shaft" {
  expect play(7, "f4, trench, stake, shaft, build, look").last_answer().starts_with("""
    F4, on the Fox. The current slows around a wide bend, and drops what it
    carries. This is your claim. Your trough stands ready. Your trench struck the
    mother lode. Your shaft stands ready.
    """)
}

// Each order with all of its spellings, the long form first. Walks go to `site`.
fn spellings(river: River, site: SiteId) -> List<(Order, Text)> {
  label = river.label(site)
  [
    (:go(site), "go {label}, {label}"),
    (:up, "up, u, go up"),
    (:down, "down, d, go down"),
    (:pan(none), "pan, p"),
    (:pan(:head), "pan head, p head"),
    (:pan(:middle), "pan middle, p middle"),
    (:pan(:tail), "pan tail, p tail"),
    (:stake, "stake, claim, stake claim"),
    (:build, "build, build trough"),
    (:dig(1), "dig 1, dig"),
    (:trench, "trench"),
    (:shaft, "shaft, build shaft"),
    (:mine(1), "mine 1, mine"),
    (:look, "look, l"),
    (:map, "map, m"),
    (:notes, "notes, n, notebook"),
    (:help, "help, ?"),
    (:undo, "undo"),
    (:home, "home, quit, go home"),
  ]
}

test "all summer, every spelling gets its order's answer and leaves the same game" (
  seed: u32,
  whim: u32,
) {
  var game = Game(seed), rng = random.new(whim)
  river = game.summer.field.river
  while not game.is_over() {
    for (order, lines) in spellings(river, rng.below(river.sites.size)) {
      var obeyed = copy game
      answer = obeyed.obey(order)
      expect obeyed.has_gone_home == (order == :home)
      for line in lines.split_text(", ") {
        var typed = copy game
        expect typed.answer(if rng.below(2) == 0 { line } else { line.upper_ascii() }) == answer
        expect typed == obeyed
      }
    }

    _ = game.answer(likely_line(game.summer, edit rng))
  }
}
