// The rules of a summer: what the player may do, what it costs, and what goes in the notebook.
part prospector, work_spec

import ./deposit { Patch, Washing }
import ./gold { Gold, Texture }
import ./goldfield { Goldfield, Rock }
import ./river { SiteId, mouth }

pub type Days = Int where it >= 1

pub type Work = walk(SiteId) | pan(Patch) | stake | build | dig(Days) | trench | shaft | mine(Days)

// Whether this work shows what's hidden in the gravel or the rock, even if that's nothing.
pub table tries_ground(work: Work) -> Bool {
  :pan(_) or :dig(_) or :trench or :mine(_) => true
  :walk(_) or :stake or :build or :shaft    => false
}

pub type Refusal =
  | already_here
  | already_staked
  | out_of_stakes
  | not_staked
  | already_built
  | no_nails_for_trough
  | already_trenched
  | not_struck
  | already_sunk
  | no_nails_for_shaft
  | no_shaft
  | too_few_meals

// A step along the bank, a pan or a stake takes half a day and one meal. Heavy work is hungrier.
pub const heavy_day_meals = 3
pub const build_days = 3
pub const trench_days = 1
pub const shaft_days = 3

pub type Summer { pub readonly field: Goldfield, pub readonly you: Prospector }
  claim @you.site < @field.deposits.size
  claim @you.meals <= packed_meals
  claim @you.claims.size <= packed_stakes
    and @you.troughs.size + @you.shafts.size <= packed_nail_bags

  // The pouch holds exactly what has left the gravel and the veins.
  claim @you.pouch_weight() == @field.recovered_weight()

  // Troughs and diggings are only ever on the player's own claims.
  claim every site in @you.troughs { @you.claims.has(site) }
  claim every digging in @you.diggings { @you.claims.has(digging.site) }

  // A pan that looked rough was at most two steps below a vein.
  claim every sample in @you.samples {
    if sample.texture == :rough { @field.is_near_vein(sample.site) }
  }

  // Each trench found what's really at its site.
  claim every trench in @you.trenches { @field.has_rock(trench.site, trench.rock) }

  // Shafts are only ever on the player's own claims and at veins, and all mining is at a shaft.
  claim every site in @you.shafts { @you.claims.has(site) and not @field.has_rock(site, :barren) }
  claim every mining in @you.minings { @you.shafts.has(mining.site) }

  // The same washing of the same gravel has never paid more than it did before.
  claim every at, later in @you.samples {
    every earlier in @you.samples[..at] {
      if later.site == earlier.site and later.patch == earlier.patch {
        later.gold.weight() <= earlier.gold.weight()
      }
    }
  }
  claim every at, later in @you.diggings {
    every earlier in @you.diggings[..at] {
      if later.site == earlier.site and later.washing == earlier.washing {
        later.gold.weight() <= earlier.gold.weight()
      }
    }
  }

  // Nor would it pay more now.
  claim every sample in @you.samples {
    @field.pays_at_most(sample.site, :pan(sample.patch), sample.gold)
  }
  claim every digging in @you.diggings {
    @field.pays_at_most(digging.site, digging.washing, digging.gold)
  }

  // Nor has a day's mining paid more than an earlier one at the same vein, and nor would it now.
  claim every at, later in @you.minings {
    every earlier in @you.minings[..at] {
      if later.site == earlier.site { later.gold.weight() <= earlier.gold.weight() }
    }
  }
  claim every mining in @you.minings { @field.mines_at_most(mining.site, mining.gold) }

pub fn Summer.new(seed: u32) -> Summer {
  // The player starts the same way on every river, so the start gives nothing away.
  claim result.you == Prospector {}

  Summer { field: Goldfield(seed), you: Prospector {} }
}

pub fn Summer.is_over(self) -> Bool { @you.is_out_of_food() }

fn Summer.refusal(self, work: Work) -> Refusal? {
  is_staked = @you.claims.has(@you.site)
  match work {
    :walk(to) if to == @you.site => :already_here
    :stake if is_staked => :already_staked
    :stake if @you.claims.size == packed_stakes => :out_of_stakes
    :build | :dig(_) | :shaft if not is_staked => :not_staked
    :build if @you.troughs.has(@you.site) => :already_built
    :build if @you.nail_bags_left() == 0 => :no_nails_for_trough
    :trench if @you.trench_at(@you.site) is not none => :already_trenched
    :shaft if not @you.has_struck(@you.site) => :not_struck
    :shaft if @you.shafts.has(@you.site) => :already_sunk
    :shaft if @you.nail_bags_left() == 0 => :no_nails_for_shaft
    :mine(_) if not @you.shafts.has(@you.site) => :no_shaft
    else => none
  }
}

pub fn Summer.perform(edit self, work: Work) {
  // Refused work costs nothing and changes nothing.
  claim if fails { self == old self }

  // Nothing is free, so every summer ends. The next claims don't say so, as a price might be 0.
  claim if succeeds { @you.meals < old @you.meals }

  // Work is done exactly when it's allowed and there's food for it, and it costs its price. A pan
  // is always allowed and costs one meal, so nobody is stranded with food that they can't use.
  claim succeeds == ((old @you).may(work) and (old self).price(work) <= old @you.meals)
  claim if succeeds { @you.meals == old @you.meals - (old self).price(work) }

  // Light work takes half a day for each meal, and heavy work a day for every three.
  claim if succeeds {
    meals = (old self).price(work)
    @you.half_days
      == old @you.half_days
        + (if work is :walk(_) | :pan(_) | :stake { meals } else { meals / 3 * 2 })
  }

  // Only a walk moves the player. Stakes and buildings go where the player stands, and stay there.
  claim if succeeds {
    here = old @you.site
    @you.site == (if work is :walk(to) { to } else { here })
      and @you.claims == (if work is :stake { old @you.claims + [here] } else { old @you.claims })
      and @you.troughs
        == (if work is :build { old @you.troughs + [here] } else { old @you.troughs })
      and @you.shafts == (if work is :shaft { old @you.shafts + [here] } else { old @you.shafts })
  }

  // No work adds gold to the river, or moves any within it.
  claim @field.is_within(old @field)

  // A pan or a dig pays just what it takes from the gravel underfoot. No other work touches any.
  claim if succeeds and work is :pan(patch) { @has_panned(old self, patch) }
  claim if succeeds and work is :dig(days) { @has_dug(old self, days) }
  claim if work is not :pan(_) { @you.samples == old @you.samples }
  claim if work is not :dig(_) { @you.diggings == old @you.diggings }
  claim work is :pan(_) | :dig(_) or @field.deposits == old @field.deposits

  // A trench or mining pays just what it takes from the vein at its site. No other work touches
  // any.
  claim if succeeds and work is :trench { @has_trenched(old self) }
  claim if succeeds and work is :mine(days) { @has_mined(old self, days) }
  claim if work is not :trench { @you.trenches == old @you.trenches }
  claim if work is not :mine(_) { @you.minings == old @you.minings }
  claim work is :trench | :mine(_) or @field.veins == old @field.veins

  if @refusal(work) is some(reason) { fail reason }
  match work {
    :walk(to) => {
      @you.spend_light(@field.river.steps_between(@you.site, to))
      @you.site = to
    }
    :pan(patch) => {
      @you.spend_light(1)
      gold = @field.wash(@you.site, :pan(patch))
      texture = @field.texture_at(@you.site, gold)
      @you.samples.push(Sample { site: @you.site, patch, gold, texture })
    }
    :stake => {
      @you.spend_light(1)
      @you.claims.push(@you.site)
    }
    :build => {
      @you.spend_heavy(build_days)
      @you.troughs.push(@you.site)
    }
    :dig(days) => {
      @you.spend_heavy(days)
      @dig(days)
    }
    :trench => {
      @you.spend_heavy(trench_days)
      rock = @field.rock_at(@you.site)
      gold = @field.quarry(@you.site, :trench)
      @you.trenches.push(Trench { site: @you.site, rock, gold })
    }
    :shaft => {
      @you.spend_heavy(shaft_days)
      @you.shafts.push(@you.site)
    }
    :mine(days) => {
      @you.spend_heavy(days)
      @mine(days)
    }
  }
}

fn Summer.dig(edit self, days: Days) {
  require @you.claims.has(@you.site)

  claim @has_dug(old self, days)
  claim @you == Prospector { ..old @you, diggings: @you.diggings }

  for day in 0..days {
    invariant @has_dug(old self, day)

    @dig_one_day()
  }
}

fn Summer.dig_one_day(edit self) {
  require @you.claims.has(@you.site)

  claim @has_dug(old self, 1)
  claim @you == Prospector { ..old @you, diggings: @you.diggings }

  washing: Washing = if @you.troughs.has(@you.site) { :trough } else { :by_hand }
  gold = @field.wash(@you.site, washing)
  @you.diggings.push(Digging { site: @you.site, washing, gold })
}

fn Summer.mine(edit self, days: Days) {
  require @you.shafts.has(@you.site)

  claim @has_mined(old self, days)
  claim @you == Prospector { ..old @you, minings: @you.minings }

  for day in 0..days {
    invariant @has_mined(old self, day)

    @mine_one_day()
  }
}

fn Summer.mine_one_day(edit self) {
  require @you.shafts.has(@you.site)

  claim @has_mined(old self, 1)
  claim @you == Prospector { ..old @you, minings: @you.minings }

  gold = @field.quarry(@you.site, :mining)
  @you.minings.push(Mining { site: @you.site, gold })
}

fn Prospector.spend_light(edit self, half_days: Size) {
  if half_days > @meals { fail Refusal.too_few_meals }
  @meals -= half_days
  @half_days += half_days
}

fn Prospector.spend_heavy(edit self, days: Days) {
  if days > @heavy_days_left() { fail Refusal.too_few_meals }
  @meals -= days * heavy_day_meals
  @half_days += days * 2
}
