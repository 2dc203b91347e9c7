// A vein in the hillside, and the fixed store of gold that the floods didn't take from it.
import ./gold { Gold, coarse_mg }
import ./river { SiteId }

// A vein holds the weight that it shed in this many floods.
const stored_floods = 100

pub type Vein {
  pub readonly site: SiteId,
  pub readonly shed: Gold,   // What each flood wore from it.
  pub readonly store: Gold,  // What it held in spring.
  pub readonly recovered: Gold,
  pub readonly left: Gold,
}
  claim @store.weight() == 100 * @shed.weight() and @store.flakes == 0 and @store.specks == 0

  // Each grain of the store is either still in the vein, or has been recovered.
  claim @store.splits_into(@recovered, @left)

pub fn Vein.new(site: SiteId, shed: Gold) -> Vein {
  claim result.site == site and result.shed == shed and result.recovered == Gold {}

  store = Gold { coarse: shed.mg() * stored_floods / coarse_mg }
  Vein { site, shed, store, recovered: Gold {}, left: store }
}

expect Vein(0, Gold { coarse: 64, flakes: 64, specks: 128 }).left == Gold { coarse: 8192 }
