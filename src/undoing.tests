// Undo: the work that it takes back, the work that's final, and what the player is told of both.
// That the last meal's work can't be undone is in main.tests, since main ends the summer.
import random
import ./helpers { likely_line, play }

// The owner's words, kept apart from the game's own copy.
const undo_refused = """
  There's nothing to undo. You can take back only your last piece of work, and
  never a pan, a trench, a dig or mining.
  """

test "undo takes back a walk, a stake, a trough or a shaft, past anything free or refused" {
  var game = play(7, "f4, stake, trench").game
  slip = each("b3", "down", "build", "shaft", "stake")
  if slip == "stake" { _ = game.answer("down") }
  before = game
  _ = game.answer(slip)
  expect game.summer != before.summer

  for line in ["look", "map", "notes", "help", "dance", "undo 2", "dig 50", "mine 50"] {
    _ = game.answer(line)
  }

  expect game.answer("undo") == "You think better of it.\n{before.look()}"
  expect game == Game { ..before, undo_point: none }
  expect game.answer("undo") == narration.nothing_to_undo
}

test "a wrong turn is undone after a look at the map" {
  told = play(0, "go a5, pan, go b3, map, undo, go g3, pan, notes, home").transcript()
  expect told.contains("""
    [Day 6 | at B3 | 139 meals | 3 stakes | nails for 2 troughs | pouch 562 mg]

    You think better of it.
    A5, on the Antler. The current slows around a wide bend, and drops what it
    carries.
      Up:   A6 (slow bend), or the fork to G1 (rapids)
      Down: A4 (rapids)
    [Day 3 | at A5 | 145 meals | 3 stakes | nails for 2 troughs | pouch 562 mg]
    """)
  expect told.contains("[Day 5 | at G3 | 141 meals |")
  expect told.contains("You take home 562 mg of gold.")
}

test "a stake and a trough that are undone leave nothing behind" {
  told =
    play(0, "go a5, stake, undo, dig, notes, stake, build, undo, dig 2, map, home").transcript()
  expect told.contains("""
    [Day 3 | at A5 | 146 meals | 3 stakes | nails for 2 troughs | pouch 0 mg]

    You can only dig or build on a claim that you've staked.

    Your notebook is empty. Pan some gravel first.
    """)

  expect told.contains("""
    You think better of it.
    A5, on the Antler. The current slows around a wide bend, and drops what it
    carries. This is your claim.
      Up:   A6 (slow bend), or the fork to G1 (rapids)
      Down: A4 (rapids)
    [Day 3 | at A5 | 145 meals | 2 stakes | nails for 2 troughs | pouch 0 mg]

    You dig for 2 days, and wash 22.1 g by hand. Day by day: 11.3 g, 10.8 g.
    [Day 5 | at A5 | 139 meals | 2 stakes | nails for 2 troughs | pouch 22.1 g]
    """)
  expect told.contains("\nA5+ slow bend ")
}

test "undoing a trough frees the last nails for a shaft" {
  orders = "go a5, stake, build, dig 10, go g1, trench, stake, build, shaft, undo, shaft, "
    + "mine 10, notes, home"
  told = play(0, orders).transcript()
  expect told.contains("""
    You have no nails left for a shaft.

    You think better of it.
    G1, on the Grouse. White water scours a chute of bare boulders. This is your
    claim. Your trench struck the mother lode.
      Up:   G2 (gravel bar)
      Down: A5 (slow bend)
    [Day 18 | at G1 | 101 meals | 1 stake | nails for 1 trough | pouch 214.0 g]

    After 3 days of blasting and timbering, your shaft is down to the ore.
    [Day 21 | at G1 | 92 meals | 1 stake | nails for 0 troughs | pouch 214.0 g]
    """)
  expect told.contains("You take home 486.3 g of gold.")
}

test "a shaft is undone after free orders, a mistake and refused work" {
  orders = "go f4, trench, stake, shaft, look, notes, dance, shaft, mine 50, up, undo, mine, "
    + "build, dig 2, home"
  told = play(7, orders).transcript()
  expect told.contains("""
    The stream begins here.

    You think better of it.
    F4, on the Fox. The current slows around a wide bend, and drops what it
    carries. This is your claim. Your trench struck the mother lode.
      Up:   only a spring
      Down: F3 (bedrock ledge)
    [Day 7 | at F4 | 137 meals | 2 stakes | nails for 2 troughs | pouch 4.0 g]

    You can only mine where you've sunk a shaft.
    """)
  expect told.contains("You take home 86.2 g of gold.")
}

// The lines that give the player's status, or turn an undo down.
fn gist(told: Str) -> Text {
  told.lines()
    .filter(line => ["[Day ", "There's", "never", "That's"].any(start => line.starts_with(start)))
    .join("\n")
}

test "undo goes back one piece of work, in either case and with no more words" {
  told =
    play(7, "undo, u, u, undo, undo, u, undo 2, UNDO, go f4, down, Undo, help, home").transcript()
  expect gist(told) == """
    {undo_refused}
    [Day 1 | at A2 | 149 meals | 3 stakes | nails for 2 troughs | pouch 0 mg]
    [Day 2 | at A3 | 148 meals | 3 stakes | nails for 2 troughs | pouch 0 mg]
    [Day 1 | at A2 | 149 meals | 3 stakes | nails for 2 troughs | pouch 0 mg]
    {undo_refused}
    [Day 2 | at A3 | 148 meals | 3 stakes | nails for 2 troughs | pouch 0 mg]
    That's no order I know. Type help for the list.
    [Day 1 | at A2 | 149 meals | 3 stakes | nails for 2 troughs | pouch 0 mg]
    [Day 5 | at F4 | 141 meals | 3 stakes | nails for 2 troughs | pouch 0 mg]
    [Day 6 | at F3 | 140 meals | 3 stakes | nails for 2 troughs | pouch 0 mg]
    [Day 5 | at F4 | 141 meals | 3 stakes | nails for 2 troughs | pouch 0 mg]
    """
}

test "undo is refused in the same words before any work, and after another undo" {
  told = play(7, "undo, pan, u, undo, undo, u, u, undo, undo, help, home").transcript()
  expect told.starts_with("{undo_refused}\n\nYou swirl")
  for place in ["A1 | 149", "A2 | 148"] {
    expect told.contains(
      "at {place} meals | 3 stakes | nails for 2 troughs | pouch 62 mg]\n\n{undo_refused}\n\n"
    )
  }
}

test "work that tries the ground is final, whatever it finds, and so is the work before it" {
  (before, work, found) = each(
    ("f4", "pan", "It's rough"),
    ("a2", "pan", "fine as flour"),
    ("b3", "pan", "No color"),
    ("f4", "trench", "the mother lode!"),
    ("f3", "trench", "Barren rock"),
    ("f4, stake", "dig 5", "by hand"),
    ("f4, stake, build", "dig", "through the trough"),
    ("b3, stake", "dig", "nothing to be had"),
    ("f4, trench, stake, shaft", "mine", "from the ore"),
  )
  var game = play(7, before).game
  expect game.answer(work).contains(found)

  worked = game
  expect game.answer("undo") == narration.nothing_to_undo
  expect game == worked
}

test "a pan makes a wrong turn final, and the help and the refusal both say so" {
  told = play(0, "help, go a5, go b3, p, undo, look, home").transcript()
  expect told.contains("\nundo             take back a slip, as told below     free\n")
  expect told.contains("""
    Undo takes back your last piece of work, if it was a walk, a stake, a trough
    or a shaft. A pan, a trench, a dig or mining is final, as is all before it.
    """)

  status = "[Day 6 | at B3 | 139 meals | 3 stakes | nails for 2 troughs | pouch 0 mg]"
  expect told.contains("{status}\n\n{undo_refused}\n\nB3, on the Bear.")
  expect told.contains("{status}\n\nYou load the mule")
}

test "a dig of 40 days is final, though it found nothing" {
  told = play(7, "go b1, stake, dig 40, undo, notes, home").transcript()
  expect told.contains("""
    [Day 42 | at B1 | 27 meals | 2 stakes | nails for 2 troughs | pouch 0 mg]

    {undo_refused}

    The latest pan from each patch:
    Site  Ground      Head  Middle  Tail  Dug
    B1+   gravel bar  -     -       -     0 mg
    """)
}

test "trenches and mining are final, and stay in the notes" {
  told = play(7, "go f3, trench, undo, up, trench, undo, stake, shaft, mine 2, undo, notes, home")
    .transcript()
  for pouch in ["0 mg", "4.0 g", "81.1 g"] {
    expect told.contains("pouch {pouch}]\n\n{undo_refused}\n\n")
  }

  expect told.contains("""
    F3    barren rock  -       -
    F4+   mother lode  4.0 g   77.0 g
    """)
  expect told.contains("You take home 81.1 g of gold.")
}

// The model never undoes. It starts again in spring, and gives only the orders that were kept.
test "a summer with slips taken back goes as it would have without them" (seed: u32, whim: u32) {
  spring = Game(seed)
  var game = copy spring, model = copy spring, rng = random.new(whim)
  var kept = List<Text>(), slip_at: Size? = none
  while not game.is_over() {
    if rng.below(3) > 0 {
      line = likely_line(game.summer, edit rng)
      meals = model.summer.you.meals
      expect game.answer(line) == model.answer(line)
      if model.summer.you.meals < meals {
        is_final = line.words().first() is some("pan" | "dig" | "trench" | "mine")
        slip_at = if is_final { none } else { kept.size }
      }

      kept.push(line)
    } else if slip_at.take() is some(at) {
      kept.truncate(at)
      model = copy spring
      for line in kept { _ = model.answer(line) }
      expect game.answer("undo") == "You think better of it.\n{model.answer("look")}"
    } else {
      before = game
      expect game.answer("undo") == narration.nothing_to_undo and game == before
    }

    expect game.summer == model.summer
  }

  expect game.ending() == model.ending()
}

// What the player's advice calls each kind of work.
table name_of(work: Work) -> Str {
  :walk(_) => "a walk"
  :pan(_)  => "a pan"
  :stake   => "a stake"
  :build   => "a trough"
  :dig(_)  => "a dig"
  :trench  => "a trench"
  :shaft   => "a shaft"
  :mine(_) => "mining"
}

fn sentences(text: Str) -> List<Text> {
  text.lower_ascii().replace("\n", " ").split('.').map(sentence => "{sentence}")
}

// An offer to take back work covers every kind, unless its own sentence says which.
fn offers_undo(text: Str, work: Work) -> Bool {
  sentences(text).any(sentence => {
    offer = sentence.cut_text("your last piece of work").1 else return false
    if offer.cut_text("if it was").1 is some(kinds) { return kinds.contains(name_of(work)) }
    not (offer.cut_text("never").1 is some(kinds) and kinds.contains(name_of(work)))
  })
}

fn calls_final(text: Str, work: Work) -> Bool {
  sentences(text)
    .any(sentence => sentence.contains("is final") and sentence.contains(name_of(work)))
}

test "all summer, undo takes back just the work that the help and the refusal offer to" (
  seed: u32,
  whim: u32,
) {
  var game = Game(seed), rng = random.new(whim)
  river = game.summer.field.river
  help = game.answer("help")
  refusal = game.answer("undo")
  loop {
    before = game.summer
    order = orders.read(likely_line(before, edit rng), river)
    _ = game.obey(order)
    if game.is_over() { break }
    :work(work) = action_for(order, river, before.you) else continue
    if game.summer == before { continue }

    var undone = copy game
    answer = undone.answer("undo")
    is_taken_back = undone.summer == before
    expect offers_undo(help, work) == is_taken_back
    expect offers_undo(refusal, work) == is_taken_back
    expect calls_final(help, work) == not is_taken_back
    if is_taken_back {
      expect undone.answer("undo") == refusal
    } else {
      expect answer == refusal and undone == game
    }
  }
}
