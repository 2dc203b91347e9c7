// What holds for every order: that its answer fits a terminal, and that its spellings are alike.
import random
import ./helpers { likely_line }
import ./river { SiteId }

// Lets the tests of other modules see what the game keeps from the player.
pub fn summer_of(game: Game) -> read Summer { game.summer }

test "any orders can be played through to autumn, in lines that fit a terminal" (
  seed: u32,
  given: List<Order>,
) {
  var game = Game(seed)
  sites = game.summer.field.river.sites.size
  for order in given {
    answer = game.obey(if order is :go(site) { :go(site % sites) } else { order })
    expect answer.lines().all(line => line.char_count() < 80)
    if game.summer.is_over() { break }
  }

  expect game.ending().lines().all(line => line.char_count() < 80)
}

// Each order with all of its spellings, the long form first. Walks go to `site`.
fn spellings(river: River, site: SiteId) -> List<(Order, Text)> {
  label = river.label(site)
  [
    (:go(site), "go {label}, {label}"),
    (:up, "up, u, go up"),
    (:down, "down, d, go down"),
    (:pan(none), "pan, p"),
    (:pan(:head), "pan head, p head"),
    (:pan(:middle), "pan middle, p middle"),
    (:pan(:tail), "pan tail, p tail"),
    (:stake, "stake, claim, stake claim"),
    (:build, "build, build trough"),
    (:dig(1), "dig 1, dig"),
    (:trench, "trench"),
    (:shaft, "shaft, build shaft"),
    (:mine(1), "mine 1, mine"),
    (:look, "look, l"),
    (:map, "map, m"),
    (:notes, "notes, n, notebook"),
    (:help, "help, ?"),
    (:undo, "undo"),
    (:home, "home, quit, go home"),
  ]
}

test "all summer, every spelling gets its order's answer and leaves the same game" (
  seed: u32,
  whim: u32,
) {
  var game = Game(seed), rng = random.new(whim)
  river = game.summer.field.river
  while not game.is_over() {
    for (order, lines) in spellings(river, rng.below(river.sites.size)) {
      var obeyed = copy game
      answer = obeyed.obey(order)
      expect obeyed.has_gone_home == (order == :home)
      for line in lines.split_text(", ") {
        var typed = copy game
        expect typed.answer(if rng.below(2) == 0 { line } else { line.upper_ascii() }) == answer
        expect typed == obeyed
      }
    }

    _ = game.answer(likely_line(game.summer, edit rng))
  }
}
