import random
import ./narration

fn trail_over(grounds: [Ground], seed: u32) -> List<Gold> {
  var rng = random.new(seed)
  course = grounds.map(ground => Bed { ground, depth: 100 })
  carry(Gold { coarse: 40 }, course, history(edit rng)).settled
}

test "floods neither make nor lose gold" (
  coarse: u8,
  flakes: u8,
  course: List<Bed>,
  floods: List<Strength>,
) {
  shed = Gold { coarse, flakes }
  trail = carry(shed, course, floods)
  expect trail.settled.sum(gold => gold.mg()) + trail.lost_to_sea.mg() == shed.mg() * floods.size
}

test "over even ground, gold gets poorer and finer with distance" (seed: u32) {
  trail = trail_over([Ground.bar; 10], seed)
  for at in 1..10 { expect trail[at].mg() < trail[at - 1].mg() }

  var textures = trail.filter_map(gold => gold.texture(may_be_rough: true))
  textures.dedup()
  expect textures == [:rough, :worn, :fine]
}

test "a slow bend far below the vein is richer than a bar much nearer" (seed: u32) {
  trail = trail_over([:bar, :bar, :bar, :bar, :bar, :bar, :bar, :bend], seed)
  expect trail[7].mg() > trail[3].mg() and trail[7].texture(may_be_rough: true) == :fine
}

test "the help says how the grounds compare, and the floods bear it out" (
  seed: u32,
  upstream: List<Bed>,
  depth: Depth,
) {
  advice = "Ledges catch coarse gold, slow bends catch all kinds even far from a vein, and rapids "
    + "hold the least."
  expect narration.help().replace("\n", " ").contains(advice)

  // Each ground is tried in the same place, under the same floods, up to nine steps below a vein.
  var rng = random.new(seed)
  floods = history(edit rng)
  above = upstream.first_items(9)
  shed = Gold { coarse: 15, flakes: 15, specks: 30 }
  [rapids, bar, ledge, bend] = [Ground.rapids, :bar, :ledge, :bend].map(
    ground => carry(shed, above + [Bed { ground, depth }], floods).settled[above.size]
  ) else panic("there are four grounds")

  expect [rapids, bar, bend].all(other => ledge.coarse >= other.coarse)
  expect bend.coarse >= bar.coarse and bend.flakes >= bar.flakes and bend.specks >= bar.specks
  expect bend.mg() > bar.mg()
  expect [bar, ledge, bend].all(other => rapids.mg() < other.mg())
}
