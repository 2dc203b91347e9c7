// A river with its hidden veins, and the gold that they've left in its gravel.
import random { Rng }
import ./deposit { Deposit, Washing, reworking_never_pays_more }
import ./floods { Bed, Strength, Trail }
import ./gold { Gold, Texture, total_weight }
import ./river { River, SiteId }
import ./vein { Quarrying, Vein }

// Veins are in the hills, at least this many steps from the mouth.
const hill_distance = 4

// The river has knocked the quartz off any grain that it has carried more steps than this.
const quartz_steps = 2

// What lies in the hillside at a site.
pub table Rock | title: Str {
  barren       | "barren rock"
  lesser_vein  | "lesser vein"
  mother_lode  | "mother lode"
}

pub spec fn is_at_or_below_vein(river: River, veins: [Vein], site: Int) -> Bool {
  any vein in veins { river.flows(vein.site, site) }
}

// Whether no site has two veins.
spec fn are_apart(veins: [Vein]) -> Bool {
  every at, vein in veins {
    every earlier in veins[..at] { earlier.site != vein.site }
  }
}

pub type Goldfield {
  pub readonly river: River,
  pub readonly veins: List<Vein>,        // The mother lode comes first.
  pub readonly deposits: List<Deposit>,  // One for each site.
}
  claim @deposits.size == @river.sites.size
  claim are_apart(@veins)

  // Gold lies only at a vein or downstream from one.
  claim every site, deposit in @deposits {
    deposit.placed == Gold {} or is_at_or_below_vein(@river, @veins, site)
  }

pub fn Goldfield.new(seed: u32) -> Goldfield {
  claim every deposit in result.deposits { deposit.recovered == Gold {} }
  claim every vein in result.veins { vein.recovered == Gold {} }

  var rng = random.new(seed)
  river = River.generate(edit rng)
  veins = hide_veins(river, edit rng)
  history = floods.history(edit rng)
  beds = river.sites.map(site => Bed.under(site.ground, edit rng))
  var deposits = List<Deposit>()
  for placed in settle(river, veins, beds, history).settled {
    deposits.push(Deposit.lay(placed, edit rng))
  }

  Goldfield { river, veins, deposits }
}

// One mother lode and two or three lesser veins, each on a stream of its own.
fn hide_veins(river: River, edit rng: Rng) -> List<Vein> {
  claim are_apart(result)
  claim every vein in result { vein.recovered == Gold {} }

  var hills = river.ids().filter(site => river.sites[site].distance >= hill_distance)
  var veins = List<Vein>()
  for _ in 0..rng.between(3, 4) {
    site = rng.choice(hills) else panic("more than four streams reach the hills")
    hills.retain(other => river.sites[other].stream != river.sites[site].stream)
    grains = if veins.is_empty() { rng.between(50, 70) } else { rng.between(15, 35) }
    veins.push(Vein(site, Gold { coarse: grains, flakes: grains, specks: 2 * grains }))
  }

  veins
}

// The gold at each site once the floods are over. Grains don't get in each other's way, so each
// vein's trail is worked out by itself, with the same floods over the same beds.
fn settle(river: River, veins: [Vein], beds: [Bed], history: [Strength]) -> Trail {
  claim result.settled.size == river.sites.size
  claim every site, gold in result.settled {
    gold == Gold {} or is_at_or_below_vein(river, veins, site)
  }

  // All that the veins shed is in the gravel or the sea, however their trails meet.
  claim result.weight() == weight_shed(veins, history.size)

  var placed = List.filled(river.sites.size, Gold {}), lost_to_sea = Gold {}
  for vein in veins {
    course = river.course(vein.site)
    trail = floods.carry(vein.shed, course.map(site => beds[site]), history)
    spec before = total_weight(placed)
    for at, site in course {
      invariant total_weight(placed) == before + total_weight(trail.settled[..at])

      placed[site] = placed[site].plus(trail.settled[at])
    }

    lost_to_sea = lost_to_sea.plus(trail.lost_to_sea)
  }

  Trail { settled: placed, lost_to_sea }
}

spec fn weight_shed(veins: [Vein], flood_count: Int) -> Int {
  veins.sum(vein => vein.shed.weight() * flood_count)
}

pub spec fn Goldfield.has_rock(self, site: Int, rock: Rock) -> Bool {
  (rock != :barren) == (any vein in @veins { vein.site == site })
    and (rock == :mother_lode) == (@veins.first() is some(lode) and lode.site == site)
}

pub fn Goldfield.rock_at(self, site: SiteId) -> Rock {
  claim @has_rock(site, result)

  match @veins.find_where(vein => vein.site == site) {
    none => :barren
    some(0) => :mother_lode
    some(_) => :lesser_vein
  }
}

pub spec fn Goldfield.is_near_vein(self, site: Int) -> Bool {
  any vein in @veins { @river.flows_within(vein.site, site, 2) }
}

// A texture tells nothing but the mix of the grains, and whether coarse ones are near their vein.
pub spec fn Goldfield.looks(self, site: Int, gold: Gold, texture: Texture?) -> Bool {
  if gold.weight() == 0 { return texture is none }
  if @is_near_vein(site) and 2 * 50 * gold.coarse >= gold.weight() { return texture == :rough }
  texture == if 4 * 2 * gold.specks >= gold.weight() { :fine } else { :worn }
}

// How gold that was washed at a site looks.
pub fn Goldfield.texture_at(self, site: SiteId, gold: Gold) -> Texture? {
  claim @looks(site, gold, result)

  gold.texture(may_be_rough: @has_quartz(site))
}

fn Goldfield.has_quartz(self, site: SiteId) -> Bool {
  claim result == @is_near_vein(site)

  @veins.any(vein => @river.reaches(vein.site, site, quartz_steps))
}

pub spec fn Goldfield.recovered_weight(self) -> Int {
  @deposits.sum(deposit => deposit.recovered.weight()) + @veins.sum(vein => vein.recovered.weight())
}

// Whether this is the `earlier` field, with no grain added or moved. Some may have been recovered.
pub spec fn Goldfield.is_within(self, earlier: Goldfield) -> Bool {
  @river == earlier.river
    and @veins.size == earlier.veins.size
    and (every at, vein in @veins { vein.is_within(earlier.veins[at]) })
    and @deposits.size == earlier.deposits.size
    and every site, deposit in @deposits {
      deposit.placed == earlier.deposits[site].placed and deposit.is_within(earlier.deposits[site])
    }
}

// Whether all that has happened since `earlier` is `times` of the same washing, at one site.
pub spec fn Goldfield.is_washed(
  self,
  earlier: Goldfield,
  site: Int,
  washing: Washing,
  times: Int,
) -> Bool {
  @is_within(earlier)
    and @veins == earlier.veins
    and 0 <= site < @deposits.size
    and @deposits[site].is_washed(earlier.deposits[site], washing, times)
    and every other, deposit in @deposits { other == site or deposit == earlier.deposits[other] }
}

pub spec fn Goldfield.pays_at_most(self, site: Int, washing: Washing, gold: Gold) -> Bool {
  @deposits.get(site) is some(deposit) and deposit.pay(washing, 0) <= gold.weight()
}

pub fn Goldfield.wash(edit self, site: SiteId, washing: Washing) -> Gold {
  require site < @deposits.size

  claim @is_washed(old self, site, washing, 1)
  claim result == (old @deposits)[site].yield_of(washing)
  claim result.weight() == (old @deposits)[site].pay(washing, 0)
  claim every again: Washing {
    @deposits[site].pay(again, 0) <= (old @deposits)[site].pay(again, 0)
  } by {
    reworking_never_pays_more((old @deposits)[site], @deposits[site], again)
  }

  claim @recovered_weight() == (old self).recovered_weight() + result.weight()
  claim @deposits[site].recovered.splits_into(old @deposits[site].recovered, result)

  @deposits[site].wash(washing)
}

// Whether all that has happened since `earlier` is `times` of the same quarrying, at one site.
pub spec fn Goldfield.is_quarried(
  self,
  earlier: Goldfield,
  site: Int,
  quarrying: Quarrying,
  times: Int,
) -> Bool {
  @is_within(earlier) and @deposits == earlier.deposits and every at, vein in @veins {
    had = earlier.veins[at]
    if vein.site == site { vein.is_quarried(had, quarrying, times) } else { vein == had }
  }
}

// Whether `gold` is what a quarrying takes out of the hillside at a site, after `done` of the same.
pub spec fn Goldfield.rock_pays(
  self,
  site: Int,
  quarrying: Quarrying,
  done: Int,
  gold: Gold,
) -> Bool {
  (if @has_rock(site, :barren) { gold == Gold {} }) and every vein in @veins {
    if vein.site == site { gold.weight() == vein.pay(quarrying, done) }
  }
}

pub spec fn Goldfield.mines_at_most(self, site: Int, gold: Gold) -> Bool {
  every vein in @veins {
    if vein.site == site { vein.pay(:mining, 0) <= gold.weight() }
  }
}

// Barren rock yields nothing.
pub fn Goldfield.quarry(edit self, site: SiteId, quarrying: Quarrying) -> Gold {
  claim @is_quarried(old self, site, quarrying, 1)
  claim (old self).rock_pays(site, quarrying, 0, result)
  claim @recovered_weight() == (old self).recovered_weight() + result.weight()

  at = @veins.find_where(vein => vein.site == site) else return Gold {}
  @veins[at].quarry(quarrying)
}
