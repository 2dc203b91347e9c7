import ./deposit { Patch }

// How far up the nearest vein is. This searches upstream, where the floods work downstream.
fn steps_up_to_vein(field: Goldfield, site: SiteId) -> Int? {
  if field.veins.any(vein => vein.site == site) { return 0 }
  nearest = field.river.above(site).filter_map(next => steps_up_to_vein(field, next)).min()
  1 + try nearest
}

test "there's gold at every site at or below a vein, and nowhere else" (seed: u32) {
  field = Goldfield(seed)
  expect 3 <= field.veins.size <= 4
  for site, deposit in field.deposits {
    expect deposit.left().is_empty() == (steps_up_to_vein(field, site) is none)
  }
}

test "a first pan is never half coarse more than two steps below a vein" (seed: u32) {
  field = Goldfield(seed)
  for site, deposit in field.deposits {
    if Patch.all.any(patch => deposit.yield_of(:pan(patch)).texture(may_be_rough: true) == :rough) {
      expect steps_up_to_vein(field, site) is some(steps) and steps <= 2
    }
  }
}

test "coarse gold looks rough up to two steps below a vein, and no further" (seed: u32) {
  field = Goldfield(seed)
  for site in field.river.ids() {
    is_near = steps_up_to_vein(field, site) is some(steps) and steps <= 2
    expect field.texture_at(site, Gold { coarse: 1 }) == if is_near { :rough } else { :worn }
  }
}

test "on many rivers, one of the three richest sites is a bend far from any vein" {
  var rivers = 0
  for seed in 0..100 {
    field = Goldfield(u32(seed))
    richest = field.river.ids().sorted_by(site => -field.deposits[site].placed.mg())
    if richest[..3].any(
      site => field.river.sites[site].ground == :bend
        and steps_up_to_vein(field, site) is some(steps)
        and steps >= 4
    ) {
      rivers += 1
    }
  }

  expect rivers >= 20
}
