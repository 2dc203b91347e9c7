// Where the veins lie, and the gold and the clues that they leave in the gravel.
import ./deposit { Patch }

// How far up the nearest vein is. This searches upstream, where the floods work downstream.
fn steps_up_to_vein(field: Goldfield, site: SiteId) -> Int? {
  if field.veins.any(vein => vein.site == site) { return 0 }
  nearest = field.river.above(site).filter_map(next => steps_up_to_vein(field, next)).min()
  1 + try nearest
}

test "there's gold at every site at or below a vein, and nowhere else" (seed: u32) {
  field = Goldfield(seed)
  expect 3 <= field.veins.size <= 4
  for site, deposit in field.deposits {
    expect deposit.left().is_empty() == (steps_up_to_vein(field, site) is none)
  }
}

// What one vein leaves at one site, worked out on just the stretch between them.
fn left_by(vein: Vein, site: SiteId, river: River, beds: [Bed], history: [Strength]) -> Gold {
  var at = vein.site, stretch: List<Bed> = [beds[vein.site]]
  while at != site {
    at = river.sites[at].below else return Gold {}
    stretch.push(beds[at])
  }

  floods.carry(vein.shed, stretch, history).settled[stretch.size - 1]
}

test "each site holds the sum of what the veins above it left there, size for size" (seed: u32) {
  // These are drawn in the same order as the goldfield's, to get the same floods and beds.
  var rng = random.new(seed)
  river = River.generate(edit rng)
  veins = hide_veins(river, edit rng)
  history = floods.history(edit rng)
  beds = river.sites.map(site => Bed.under(site.ground, edit rng))
  expect history.size == 400

  for site, deposit in Goldfield(seed).deposits {
    shares = veins.map(vein => left_by(vein, site, river, beds, history))
    expect deposit.left() == Gold {
      coarse: shares.sum(gold => gold.coarse),
      flakes: shares.sum(gold => gold.flakes),
      specks: shares.sum(gold => gold.specks),
    }
  }
}

test "each vein is in the hills on its own stream, and the mother lode sheds the most" (seed: u32) {
  field = Goldfield(seed)
  sites = field.veins.map(vein => field.river.sites[vein.site])
  expect sites.all(site => site.distance >= 4)
  expect Set.of(sites.map(site => site.stream)).size == sites.size
  expect field.veins[1..].all(vein => vein.shed.mg() < field.veins[0].shed.mg())
}

test "each vein holds the weight of a hundred floods' shedding, in coarse grains" (seed: u32) {
  for vein in Goldfield(seed).veins {
    expect vein.left.mg() == 100 * vein.shed.mg() and vein.left == Gold { coarse: vein.left.coarse }
  }
}

test "a first pan is never half coarse more than two steps below a vein" (seed: u32) {
  field = Goldfield(seed)
  for site, deposit in field.deposits {
    if Patch.all.any(patch => deposit.yield_of(:pan(patch)).texture(may_be_rough: true) == :rough) {
      expect steps_up_to_vein(field, site) is some(steps) and steps <= 2
    }
  }
}

test "coarse gold looks rough up to two steps below a vein, and no further" (seed: u32) {
  field = Goldfield(seed)
  for site in field.river.ids() {
    is_near = steps_up_to_vein(field, site) is some(steps) and steps <= 2
    expect field.texture_at(site, Gold { coarse: 1 }) == if is_near { :rough } else { :worn }
  }
}

test "on many rivers, one of the three richest sites is a bend far from any vein" {
  var rivers = 0
  for seed in 0..100 {
    field = Goldfield(u32(seed))
    richest = field.river.ids().sorted_by(site => -field.deposits[site].placed.mg())
    if richest[..3].any(
      site => field.river.sites[site].ground == :bend
        and steps_up_to_vein(field, site) is some(steps)
        and steps >= 4
    ) {
      rivers += 1
    }
  }

  expect rivers >= 20
}

test "on the whole, sites that pan rough are half as rich again as others that show color" {
  var rough = List<Int>(), others = List<Int>()
  for seed in 0..60 {
    field = Goldfield(u32(seed))
    for site, deposit in field.deposits {
      texture = field.texture_at(site, deposit.yield_of(:pan(:head))) else continue
      if texture == :rough {
        rough.push(deposit.left().mg())
      } else {
        others.push(deposit.left().mg())
      }
    }
  }

  expect rough.sum() / rough.size * 2 > others.sum() / others.size * 3
}
