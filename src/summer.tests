// The rules of work, without the words that the player is told.
import ./helpers { left_mg, walk_to }

fn after(works: [Work]) -> Summer {
  var summer = Summer(7)
  for work in works { summer.perform(work) }
  summer
}

test "each kind of work has its price, in meals and half days" {
  prices: List<(Work, Int, Int)> = [
    (:walk(8), 8, 8),  // A9 has a vein.
    (:pan(:head), 1, 1),
    (:stake, 1, 1),
    (:build, 9, 6),
    (:dig(5), 15, 10),
    (:trench, 3, 2),
    (:shaft, 9, 6),
    (:mine(5), 15, 10),
  ]
  var summer = Summer(7)
  for (work, meals, half_days) in prices {
    before = summer.you
    summer.perform(work)
    expect before.meals - summer.you.meals == meals
    expect summer.you.half_days - before.half_days == half_days
  }
}

test "work is refused for the right reason" {
  expect after([:walk(0)]) fails :already_here
  expect after([:stake, :stake]) fails :already_staked
  expect after([:stake, :walk(1), :stake, :walk(2), :stake, :walk(3), :stake]) fails :out_of_stakes
  expect after([:stake, :walk(1), :dig(1)]) fails :not_staked
  expect after([:build]) fails :not_staked
  expect after([:stake, :build, :build]) fails :already_built
  expect after([
    :stake,
    :build,
    :walk(1),
    :stake,
    :build,
    :walk(2),
    :stake,
    :build,
  ]) fails :no_nails_for_trough
  expect after([:trench, :stake, :dig(48), :trench]) fails :already_trenched
  expect after([:stake, :dig(49), :trench]) fails :too_few_meals
  expect after([:stake, :dig(50)]) fails :too_few_meals
  expect after([:stake, :dig(Int.max_value())]) fails :too_few_meals
  expect after([:stake, :dig(49), :walk(3)]) fails :too_few_meals
}

test "mining is refused without a shaft here, and then for too few meals" {
  sunk: List<Work> = [:walk(8), :trench, :stake, :shaft]
  expect after(sunk[..3] + [Work.mine(50)]) fails :no_shaft
  expect after(sunk + [Work.walk(7), :mine(1)]) fails :no_shaft
  expect after(sunk + [Work.mine(each(44, Int.max_value()))]) fails :too_few_meals
  expect after(sunk + [Work.mine(43)]).is_over()
}

test "the last meal can be eaten, and ends the summer" {
  expect not after([:stake, :dig(49), :walk(1)]).is_over()
  expect after([:stake, :dig(49), :walk(2)]).is_over()
  expect after([:walk(2), :stake, :dig(49)]).is_over()
}

test "a trough only helps where it stands" {
  fresh = Summer(7).field
  summer = after([:stake, :build, :dig(1), :walk(1), :stake, :dig(1)])
  expect summer.you.diggings[0].gold == fresh.deposits[0].yield_of(:trough)
  expect summer.you.diggings[1].gold == fresh.deposits[1].yield_of(:by_hand)
}

// Brings a generated walk's goal onto the river, as reading a site's label does.
fn on_river(work: Work, summer: Summer) -> Work {
  if work is :walk(to) { :walk(to % summer.field.river.sites.size) } else { work }
}

test "whatever is done, the pouch, the gravel and the veins add up to what the floods left" (
  seed: u32,
  works: List<Work>,
) {
  var summer = Summer(seed)
  placed_mg = left_mg(summer)
  for work in works {
    before = summer
    summer.perform(on_river(work, summer)) catch _ {
      expect summer == before
      continue
    }

    expect summer.you.meals < before.you.meals
    expect summer.you.pouch_mg() + left_mg(summer) == placed_mg
  }
}

test "a pan shows the same, whatever was sampled elsewhere first" (
  seed: u32,
  others: List<(u8, Patch)>,
) {
  var direct = Summer(seed), roundabout = Summer(seed)

  // There are meals for seven of the longest walks, and the way back.
  for (site, patch) in others.first_items(7) {
    walk_to(edit roundabout, site % direct.field.river.sites.size)
    if roundabout.you.site != mouth or patch != :head { roundabout.perform(:pan(patch)) }
  }

  walk_to(edit roundabout, mouth)
  roundabout.perform(:pan(:head))
  direct.perform(:pan(:head))
  expect roundabout.you.samples.last() == direct.you.samples.last()
}
