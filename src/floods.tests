// How the floods spread one vein's gold down its course.
import random

fn trail_over(grounds: [Ground], seed: u32) -> List<Gold> {
  var rng = random.new(seed)
  course = grounds.map(ground => Bed { ground, depth: 100 })
  carry(Gold { coarse: 40 }, course, history(edit rng)).settled
}

test "floods neither make nor lose gold" (
  coarse: u8,
  flakes: u8,
  course: List<Bed>,
  floods: List<Strength>,
) {
  shed = Gold { coarse, flakes }
  trail = carry(shed, course, floods)
  expect trail.settled.sum(gold => gold.mg()) + trail.lost_to_sea.mg() == shed.mg() * floods.size
}

test "over even ground, gold gets poorer and finer with distance" (seed: u32) {
  trail = trail_over([Ground.bar; 10], seed)
  for at in 1..10 { expect trail[at].mg() < trail[at - 1].mg() }

  var textures = trail.filter_map(gold => gold.texture(may_be_rough: true))
  textures.dedup()
  expect textures == [:rough, :worn, :fine]
}

test "a slow bend far below the vein is richer than a bar much nearer" (seed: u32) {
  trail = trail_over([:bar, :bar, :bar, :bar, :bar, :bar, :bar, :bend], seed)
  expect trail[7].mg() > trail[3].mg() and trail[7].texture(may_be_rough: true) == :fine
}
