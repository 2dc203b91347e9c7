// What the claims in summer.stet say of each kind of work. None of it runs. It's written apart from
// the code on purpose, so that one slip can't change both.
part of summer

// The meals that work costs, written out from README.md.
spec fn Summer.price(self, work: Work) -> Int {
  match work {
    :walk(to) => @field.river.walk_length(@you.site, to)
    :pan(_) | :stake => 1
    :build | :shaft => 9
    :dig(days) | :mine(days) => 3 * days
    :trench => 3
  }
}

// Whether the rules allow this work, if there's food for it.
spec fn Prospector.may(self, work: Work) -> Bool {
  match work {
    :walk(to) => to != @site
    :pan(_) => true
    :stake => not @claims.has(@site) and @claims.size < 3
    :build => @claims.has(@site) and not @troughs.has(@site) and @troughs.size + @shafts.size < 2
    :dig(_) => @claims.has(@site)
    :trench => every trench in @trenches { trench.site != @site }
    :shaft => @claims.has(@site)
      and (any trench in @trenches { trench.site == @site and trench.rock != :barren })
      and not @shafts.has(@site)
      and @troughs.size + @shafts.size < 2
    :mine(_) => @shafts.has(@site)
  }
}

// Whether one patch has been panned since `earlier`, and the grains that left it are a new sample.
spec fn Summer.has_panned(self, earlier: Summer, patch: Patch) -> Bool {
  site = earlier.you.site
  sample = @you.samples.last() else return false
  @you.samples == earlier.you.samples + [sample]
    and sample == Sample { site, patch, gold: sample.gold, texture: sample.texture }
    and @field.looks(site, sample.gold, sample.texture)
    and @field.is_washed(earlier.field, site, :pan(patch), 1)
    and earlier.field.deposits[site].left_in(patch)
      .splits_into(@field.deposits[site].left_in(patch), sample.gold)
}

// Whether one site has been dug for `days` since `earlier`, and each day's pay is a new digging.
spec fn Summer.has_dug(self, earlier: Summer, days: Int) -> Bool {
  site = earlier.you.site
  washing: Washing = if earlier.you.troughs.has(site) { :trough } else { :by_hand }
  first = earlier.you.diggings.size
  @you.diggings.size == first + days
    and earlier.you.diggings.is_prefix_of(@you.diggings)
    and @field.is_washed(earlier.field, site, washing, days)
    and every day in 0..days {
      digging = @you.diggings[first + day]
      digging == Digging { site, washing, gold: digging.gold }
        and digging.gold.weight() == earlier.field.deposits[site].pay(washing, day)
    }
}

// Whether one trench has been cut since `earlier`, and its record has what it found and took.
spec fn Summer.has_trenched(self, earlier: Summer) -> Bool {
  site = earlier.you.site
  trench = @you.trenches.last() else return false
  @you.trenches == earlier.you.trenches + [trench]
    and trench.site == site
    and @field.is_quarried(earlier.field, site, :trench, 1)
    and earlier.field.rock_pays(site, :trench, 0, trench.gold)
}

// Whether one vein has been mined for `days` since `earlier`, and each day's pay is a new mining.
spec fn Summer.has_mined(self, earlier: Summer, days: Int) -> Bool {
  site = earlier.you.site
  first = earlier.you.minings.size
  @you.minings.size == first + days
    and earlier.you.minings.is_prefix_of(@you.minings)
    and @field.is_quarried(earlier.field, site, :mining, days)
    and every day in 0..days {
      mining = @you.minings[first + day]
      mining.site == site and earlier.field.rock_pays(site, :mining, day, mining.gold)
    }
}
