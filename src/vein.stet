// A vein in the hillside, and the fixed store of gold that the floods didn't take from it.
import ./gold { Gold, coarse_mg }
import ./river { SiteId }

// A vein holds the weight that it shed in this many floods.
const stored_floods = 100

// Cutting a trench, or a day's mining down a shaft.
pub type Quarrying = trench | mining

const trench_parts = 100
const mining_parts = 10

pub type Vein {
  pub readonly site: SiteId,
  pub readonly shed: Gold,   // What each flood wore from it.
  pub readonly store: Gold,  // What it held in spring.
  pub readonly recovered: Gold,
  pub readonly left: Gold,
}
  claim @store.weight() == 100 * @shed.weight() and @store.flakes == 0 and @store.specks == 0

  // Each grain of the store is either still in the vein, or has been recovered.
  claim @store.splits_into(@recovered, @left)

pub fn Vein.new(site: SiteId, shed: Gold) -> Vein {
  claim result.site == site and result.shed == shed and result.recovered == Gold {}

  store = Gold { coarse: shed.mg() * stored_floods / coarse_mg }
  Vein { site, shed, store, recovered: Gold {}, left: store }
}

// Whether this is the `earlier` vein, with no grain added. Some may have been recovered.
pub spec fn Vein.is_within(self, earlier: Vein) -> Bool {
  @site == earlier.site
    and @shed == earlier.shed
    and @store == earlier.store
    and @left.is_within(earlier.left)
}

// How many grains are left, once the same quarrying has been done `times` times. It has README.md's
// shares written out, so that it doesn't depend on the code's.
spec fn Vein.grains_after(self, quarrying: Quarrying, times: Int) -> Int {
  decreases max(times, 0)

  if times <= 0 { return @left.coarse }
  left = @grains_after(quarrying, times - 1)
  match quarrying {
    :trench => left - left / 100
    :mining => left - left / 10
  }
}

// Whether this holds just what `times` of the same quarrying would leave of `earlier`.
pub spec fn Vein.is_quarried(self, earlier: Vein, quarrying: Quarrying, times: Int) -> Bool {
  @is_within(earlier) and @left.coarse == earlier.grains_after(quarrying, times)
}

// The weight that a quarrying takes out of this vein, after `done` of the same.
pub spec fn Vein.pay(self, quarrying: Quarrying, done: Int) -> Int {
  50 * (@grains_after(quarrying, done) - @grains_after(quarrying, done + 1))
}

pub fn Vein.quarry(edit self, quarrying: Quarrying) -> Gold {
  claim @is_quarried(old self, quarrying, 1) and result.weight() == (old self).pay(quarrying, 0)
  claim @recovered.splits_into(old @recovered, result)

  found = match quarrying {
    :trench => @left.one_in(trench_parts)
    :mining => @left.one_in(mining_parts)
  }

  @left = @left.minus(found)
  @recovered = @recovered.plus(found)
  found
}

expect Vein(0, Gold { coarse: 64, flakes: 64, specks: 128 }).left == Gold { coarse: 8192 }

test "a trench and a day's mining each take their share of what's left, rounded down" {
  var vein = Vein(0, Gold { coarse: 64, flakes: 64, specks: 128 })
  expect vein.quarry(:trench) == Gold { coarse: 81 }
  expect vein.quarry(:mining) == Gold { coarse: 811 }
  expect vein.quarry(:mining) == Gold { coarse: 730 }
  expect vein.recovered == Gold { coarse: 1622 } and vein.left == Gold { coarse: 6570 }
}
