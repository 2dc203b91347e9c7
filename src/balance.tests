// Plays whole summers on many rivers, to check that the game's decisions matter. The players here
// look only at the river and their own notebook.
import ./helpers { average_over, nearest, walk_to }
import ./river { SiteId }
import ./summer { Summer, packed_meals }

const rivers = 60

fn average_pan(summer: Summer, site: SiteId) -> Int? {
  samples = summer.you.samples_at(site)
  if samples.is_empty() { none } else { samples.sum(sample => sample.gold.mg()) / samples.size }
}

// Rapids aren't worth a pan, and nor is anything above a blank one.
fn is_worth_trying(summer: Summer, site: SiteId) -> Bool {
  river = summer.field.river
  river.sites[site].ground != :rapids
    and average_pan(summer, site) is none
    and river.course(site).all(below => average_pan(summer, below) != 0)
}

fn trace_color(edit summer: Summer, meals: Int) {
  river = summer.field.river
  while packed_meals - summer.you.meals < meals {
    var untried = river.ids().filter(site => is_worth_trying(summer, site))
    if untried.is_empty() {
      untried = river.ids().filter(site => average_pan(summer, site) is none)
    }

    next = nearest(untried, river, summer.you) else return
    walk_to(edit summer, next)
    summer.perform(:pan(:head))
    if average_pan(summer, next) is some(mg) and mg >= 300 { summer.perform(:pan(:middle)) }
  }
}

fn dig_at(edit summer: Summer, sites: [SiteId]) {
  for at, site in sites {
    walk_to(edit summer, site)
    summer.perform(:stake)
    summer.perform(:build)
    days = summer.you.heavy_days_left()
    is_last = at == sites.size - 1 or days < 16
    summer.perform(:dig(if is_last { days } else { days / 2 }))
    if is_last { return }
  }
}

fn grams_after_sampling(meals: Int) -> Int {
  average_grams((edit summer) => {
    trace_color(edit summer, meals)
    ranked = summer.field.river.ids().sorted_by(site => -(average_pan(summer, site) else 0))
    dig_at(edit summer, ranked[..2])
  })
}

// The best guess without a pan: the main stem's bends, which the most streams feed.
fn grams_without_sampling() -> Int {
  average_grams((edit summer) => {
    river = summer.field.river
    dig_at(edit summer, river.ids().filter(site => river.sites[site].ground == :bend)[..2])
  })
}

fn average_grams<E>(play: fn(edit Summer) fails E) -> Int {
  mg = average_over(rivers, seed => {
    var summer = Summer(seed)
    play(edit summer)
    summer.you.pouch_mg()
  })

  mg / 1000
}

test "sampling pays, but only if it stops in time" {
  in_time = grams_after_sampling(40)
  expect in_time * 2 > grams_without_sampling() * 3
  expect in_time * 2 > grams_after_sampling(10) * 3
  expect in_time * 2 > grams_after_sampling(100) * 3
}
