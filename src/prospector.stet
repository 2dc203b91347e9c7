// The player's supplies, and the records of all that they've done and found.
part of summer

pub const packed_meals = 150
pub const packed_stakes = 3
pub const packed_nail_bags = 2  // A trough or a shaft takes one.

pub data Sample { site: SiteId, patch: Patch, gold: Gold, texture: Texture? }
  // A pan's look fits its grains. They don't tell whether it was near enough a vein to be rough.
  where texture == gold.texture(may_be_rough: texture == :rough)

pub data Digging { site: SiteId, washing: Washing, gold: Gold }  // One day's.

pub data Trench { site: SiteId, rock: Rock, gold: Gold }

pub data Mining { site: SiteId, gold: Gold }  // One day's.

// All that the player has and knows.
pub data Prospector {
  site: SiteId = mouth,
  meals: Size = packed_meals,
  half_days: Size = 0,
  claims: List<SiteId> = [],
  troughs: List<SiteId> = [],
  shafts: List<SiteId> = [],
  samples: List<Sample> = [],
  diggings: List<Digging> = [],
  trenches: List<Trench> = [],
  minings: List<Mining> = [],
}

// Whether the record of every pan, dig, trench and mining is the same. The proofs of undo and of
// secrecy both rest on this, so a new kind of find belongs here.
pub spec fn Prospector.has_found_like(self, other: Prospector) -> Bool {
  @samples == other.samples
    and @diggings == other.diggings
    and @trenches == other.trenches
    and @minings == other.minings
}

pub spec fn Prospector.pouch_weight(self) -> Int {
  @samples.sum(sample => sample.gold.weight())
    + @diggings.sum(digging => digging.gold.weight())
    + @trenches.sum(trench => trench.gold.weight())
    + @minings.sum(mining => mining.gold.weight())
}

pub fn Prospector.pouch_mg(self) -> Int {
  claim result == @pouch_weight()

  @samples.sum(sample => sample.gold.mg())
    + @diggings.sum(digging => digging.gold.mg())
    + @trenches.sum(trench => trench.gold.mg())
    + @minings.sum(mining => mining.gold.mg())
}

pub fn Prospector.samples_at(self, site: SiteId) -> List<Sample> {
  @samples.filter(sample => sample.site == site)
}

pub fn Prospector.trench_at(self, site: SiteId) -> Trench? {
  @trenches.first_where(trench => trench.site == site)
}

fn Prospector.has_struck(self, site: SiteId) -> Bool {
  @trenches.any(trench => trench.site == site and trench.rock != :barren)
}

// How many more troughs or shafts there are nails for.
pub fn Prospector.nail_bags_left(self) -> Int { packed_nail_bags - @troughs.size - @shafts.size }

pub fn Prospector.heavy_days_left(self) -> Int { @meals / heavy_day_meals }

pub fn Prospector.is_out_of_food(self) -> Bool { @meals == 0 }
