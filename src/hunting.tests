// Two players hunt for veins on many rivers, to check that the pans help. They differ only in how
// they choose where to trench, and they choose from just the river's map and their own notebook.
import random
import ./autumn
import ./gold { Gold }
import ./goldfield { Goldfield }
import ./helpers { average_over, nearest, walk_to }
import ./river { River, SiteId }
import ./summer { Prospector, Sample, Summer, Work, packed_meals }

const rivers = 300

// Both players hold out for the mother lode until they've eaten this many meals. The blind one does
// about as well with this as with any other number.
const patience = 90

// Both keep to the hills, where every autumn shows the veins. That helps the blind one most.
fn untrenched_hills(river: River, you: Prospector) -> List<SiteId> {
  river.ids().filter(site => river.sites[site].distance >= 4 and you.trench_at(site) is none)
}

data Move { site: SiteId, work: Work }

fn trench_blind(river: River, you: Prospector) -> Move {
  site = nearest(untrenched_hills(river, you), river, you) else panic("the hills have a lode")
  Move { site, work: :trench }
}

// Pans its way through the hills, and trenches where a pan is rough. It gives up on a branch above
// a blank pan, unless that was in rapids. When its pans have no more to tell, it trenches blind.
fn follow_pans(river: River, you: Prospector) -> Move {
  hills = untrenched_hills(river, you)
  rough = hills.filter(site => you.samples_at(site).any(pan => pan.texture == :rough))
  if nearest(rough, river, you) is some(site) { return Move { site, work: :trench } }

  blanks =
    you.samples.filter(pan => pan.texture is none and river.sites[pan.site].ground != :rapids)
  untried = hills.filter(
    site => you.samples_at(site).is_empty()
      and not blanks.any(pan => river.course(site).has(pan.site))
  )
  site = nearest(untried, river, you) else return trench_blind(river, you)
  Move { site, work: :pan(:head) }
}

// The mother lode as soon as it's struck, or once patience has run out, the best vein so far.
fn vein_to_settle_for(you: Prospector) -> SiteId? {
  best =
    try you.trenches.filter(trench => trench.rock != :barren).max_by(trench => trench.gold.mg())
  if best.rock == :mother_lode or packed_meals - you.meals >= patience { best.site } else { none }
}

fn work_vein(edit summer: Summer, site: SiteId) {
  walk_to(edit summer, site)
  for work in [Work.stake, :shaft, :build] { summer.perform(work) }
  for day in 0..summer.you.heavy_days_left() {
    summer.perform(if day % 2 == 0 { :mine(1) } else { :dig(1) })
  }
}

// What a player's pans show. The last two tell it nothing of where the veins are.
type Pans = honest | all_blank | shuffled

// What the player sees of a pan. A shuffled one shows the gravel at `elsewhere`.
fn as_seen(pan: Sample, pans: Pans, field: Goldfield, elsewhere: SiteId) -> Sample {
  match pans {
    :honest => pan
    :all_blank => Sample { ..pan, gold: Gold {}, texture: none }
    :shuffled => {
      gold = field.deposits[elsewhere].yield_of(:pan(pan.patch))
      Sample { ..pan, gold, texture: field.texture_at(elsewhere, gold) }
    }
  }
}

fn hunt(edit summer: Summer, player: fn(River, Prospector) -> Move, pans: Pans, seed: u32) {
  var shuffled = summer.field.river.ids(), rng = random.new(seed)
  rng.shuffle(edit shuffled)
  loop {
    if vein_to_settle_for(summer.you) is some(site) { return work_vein(edit summer, site) }
    samples = summer.you.samples.map(pan => as_seen(pan, pans, summer.field, shuffled[pan.site]))
    move = player(summer.field.river, Prospector { ..summer.you, samples })
    walk_to(edit summer, move.site)
    summer.perform(move.work)
  }
}

// The average of the percentages that autumn gives the player.
fn average_percent(player: fn(River, Prospector) -> Move, pans: Pans) -> Int {
  average_over(rivers, seed => {
    spring = Summer(seed)
    var summer = copy spring
    hunt(edit summer, player, pans, seed) catch :too_few_meals {}
    (before, _) = autumn.report(spring, summer).cut_text("%")
    before.words().last()?.to_int() else panic("autumn gives a percentage")
  })
}

// Whether following the pans takes home at least a quarter more.
fn pays_clearly_better(following: Int, blind: Int) -> Bool { following * 4 >= blind * 5 }

test "hunting for veins by the pans pays clearly better than trenching blind" {
  following = average_percent(follow_pans, :honest)
  blind = average_percent(trench_blind, :honest)
  expect pays_clearly_better(following, blind)

  // README.md gives these figures.
  expect (following, blind) == (80, 61)
}

test "the same hunter doesn't pass if its pans tell it nothing" {
  following = average_percent(follow_pans, each(:all_blank, :shuffled))
  expect not pays_clearly_better(following, average_percent(trench_blind, :honest))
}
