// The help: its exact words, and that the rivers bear out its advice. What it says of undo is
// tested in undoing.tests.
import random
import ./deposit { Patch }
import ./floods { Bed, Depth, carry, history }
import ./game { Game }
import ./gold { Gold }
import ./goldfield { Goldfield }
import ./helpers { play }
import ./narration
import ./river { Ground }

test "the help lists every order, and gives its advice in the owner's words" {
  expect narration.help() == """
    go B2, up, down  walk the banks                      1 meal a step
    pan              sample the gravel                   1 meal
    trench           search this hillside for a vein     3 meals
    stake            claim this site, so you may dig it  1 meal
    build            build a trough on your claim        9 meals
    shaft            sink a shaft on your claim's vein   9 meals
    dig, dig 5       work your claim for some days       3 meals a day
    mine, mine 5     work your shaft for some days       3 meals a day
    map, notes       open your field notebook            free
    look, help       look around, or read this again     free
    undo             take back a slip, as told below     free
    home             end the summer                      free

    Gold only travels downstream, so at a fork, try both branches. A rough pan
    means a vein within two steps. Ledges catch coarse gold, slow bends catch all
    kinds even far from a vein, and rapids hold the least. Gravel is uneven:
    pans try its head, middle and tail in turn, or you can choose, as in pan tail.
    A trough washes three times what you can by hand, but no gravel ever refills.

    Follow rough pans upstream, and cut a trench to be sure of a vein. A vein has
    gold of its own, the mother lode most of all. A shaft takes a trough's nails.
    A pan can show no color even at a vein, most often in rapids.

    Undo takes back your last piece of work, if it was a walk, a stake, a trough
    or a shaft. A pan, a trench, a dig or mining is final, as is all before it.
    """
}

test "the help says how the grounds compare, and the floods bear it out" (
  seed: u32,
  upstream: List<Bed>,
  depth: Depth,
) {
  advice = "Ledges catch coarse gold, slow bends catch all kinds even far from a vein, and rapids "
    + "hold the least."
  expect narration.help().replace("\n", " ").contains(advice)

  // Each ground is tried in the same place, under the same floods, up to nine steps below a vein.
  var rng = random.new(seed)
  floods = history(edit rng)
  above = upstream.first_items(9)
  shed = Gold { coarse: 15, flakes: 15, specks: 30 }
  [rapids, bar, ledge, bend] = [Ground.rapids, :bar, :ledge, :bend].map(
    ground => carry(shed, above + [Bed { ground, depth }], floods).settled[above.size]
  ) else panic("there are four grounds")

  expect [rapids, bar, bend].all(other => ledge.coarse >= other.coarse)
  expect bend.coarse >= bar.coarse and bend.flakes >= bar.flakes and bend.specks >= bar.specks
  expect bend.mg() > bar.mg()
  expect [bar, ledge, bend].all(other => rapids.mg() < other.mg())
}

test "the help doesn't write off rapids, which can be among a river's richest sites" {
  var game = Game(14085)
  expect game.ending().contains("A5  rapids           110.2 g")
  expect not game.answer("help").contains("next to nothing")
}

test "three blank pans can hide a vein, and the help warns of it" {
  told = play(12, "go a9, pan, pan, pan, ?, trench, map, notes, home").transcript()
  expect told.count("No color.") == 3
  expect told.contains("and strike a lesser vein!\nYou pick 950 mg out of the quartz.")
  expect told.contains("\nA9    rapids  no color  no color  no color  -\n")
  expect told.contains("""
    gold of its own, the mother lode most of all. A shaft takes a trough's nails.
    A pan can show no color even at a vein, most often in rapids.
    """)
}

test "the help warns that pans can be blank at a vein, and names the ground where most are" {
  // For each kind of ground, what the first pan of each patch at a vein weighs.
  var pans = Ground.all.map(_ => List<Int>())
  for seed in 0..300 {
    field = Goldfield(u32(seed))
    for vein in field.veins {
      ground = field.river.sites[vein.site].ground
      for patch in Patch.all {
        pans[Int(ground)].push(field.deposits[vein.site].yield_of(:pan(patch)).mg())
      }
    }
  }

  blank_percents = pans.map(weights => weights.count(mg => mg == 0) * 100 / weights.size)
  help = narration.help().replace("\n", " ")
  warning = help.split('.').first_where(sentence => sentence.contains("no color even at a vein"))
  expect (warning is not none) == pans.any(weights => weights.has(0))
  for ground in Ground.all {
    is_named = warning is some(words) and words.contains("most often in {ground.title}")
    expect is_named == (blank_percents[Int(ground)] == blank_percents.max())
  }
}
