// The gold in one site's gravel. All of its luck is settled when it's laid down: washing draws no
// random numbers, and only takes a share of the grains that are there.
import random { Rng }
import ./gold { Gold }

// A site's gravel lies in three patches of uneven richness, so one pan can mislead.
pub type Patch = head | middle | tail

// A pan tries one patch. A day's digging, by hand or with a trough, works all three.
pub type Washing = pan(Patch) | by_hand | trough

const pan_parts = 100
const hand_parts = 25
const trough_parts = 8

// What a washing takes from one patch, which holds `gold`.
fn share(washing: Washing, patch: Patch, gold: Gold) -> Gold {
  match washing {
    :pan(panned) => if panned == patch { gold.one_in(pan_parts) } else { Gold {} }
    :by_hand => gold.one_in(hand_parts)
    :trough => gold.one_in(trough_parts)
  }
}

pub type Deposit {
  pub readonly placed: Gold,  // What the floods left here.
  pub readonly recovered: Gold,
  patches: [Gold; 3],
}
  // Each grain that was placed here is either still in the gravel, or has been recovered.
  claim @placed.coarse
    == @recovered.coarse + @patches[0].coarse + @patches[1].coarse + @patches[2].coarse
  claim @placed.flakes
    == @recovered.flakes + @patches[0].flakes + @patches[1].flakes + @patches[2].flakes
  claim @placed.specks
    == @recovered.specks + @patches[0].specks + @patches[1].specks + @patches[2].specks

pub fn Deposit.lay(placed: Gold, edit rng: Rng) -> Deposit {
  claim result.placed == placed and result.recovered == Gold {}

  lean = placed.one_in(rng.between(4, 10))
  fair = placed.one_in(rng.between(3, 5))
  var patches = [lean, fair, placed.minus(lean).minus(fair)]
  patches.swap(0, rng.below(3))
  patches.swap(1, 1 + rng.below(2))
  Deposit { placed, recovered: Gold {}, patches }
}

pub fn Deposit.left_in(self, patch: Patch) -> Gold { @patches[Int(patch)] }

pub fn Deposit.left(self) -> Gold {
  claim @placed.splits_into(@recovered, result)

  @left_in(:head).plus(@left_in(:middle)).plus(@left_in(:tail))
}

// What a washing would recover now.
pub fn Deposit.yield_of(self, washing: Washing) -> Gold {
  share(washing, :head, @left_in(:head))
    .plus(share(washing, :middle, @left_in(:middle)))
    .plus(share(washing, :tail, @left_in(:tail)))
}

// Whether no patch has gained a grain of any size since `earlier`.
pub spec fn Deposit.is_within(self, earlier: Deposit) -> Bool {
  every patch: Patch { @left_in(patch).is_within(earlier.left_in(patch)) }
}

// How many of a patch's grains of one size are left, once the same washing has been done `times`
// times. It has README.md's shares written out, so that it doesn't depend on the code's.
spec fn grains_after(grains: Int, patch: Patch, washing: Washing, times: Int) -> Int {
  decreases max(times, 0)

  if times <= 0 { return grains }
  left = grains_after(grains, patch, washing, times - 1)
  match washing {
    :pan(panned) => if panned == patch { left - left / 100 } else { left }
    :by_hand => left - left / 25
    :trough => left - left / 8
  }
}

// Whether each patch holds just what `times` of the same washing would leave of `earlier`.
pub spec fn Deposit.is_washed(self, earlier: Deposit, washing: Washing, times: Int) -> Bool {
  every patch: Patch {
    had = earlier.left_in(patch)
    @left_in(patch).coarse == grains_after(had.coarse, patch, washing, times)
      and @left_in(patch).flakes == grains_after(had.flakes, patch, washing, times)
      and @left_in(patch).specks == grains_after(had.specks, patch, washing, times)
  }
}

spec fn Deposit.weight_after(self, patch: Patch, washing: Washing, times: Int) -> Int {
  had = @left_in(patch)
  50 * grains_after(had.coarse, patch, washing, times)
    + 10 * grains_after(had.flakes, patch, washing, times)
    + 2 * grains_after(had.specks, patch, washing, times)
}

spec fn Deposit.pay_from(self, patch: Patch, washing: Washing, done: Int) -> Int {
  @weight_after(patch, washing, done) - @weight_after(patch, washing, done + 1)
}

// The weight that a washing takes out of this gravel, after `done` of the same.
pub spec fn Deposit.pay(self, washing: Washing, done: Int) -> Int {
  @pay_from(:head, washing, done)
    + @pay_from(:middle, washing, done)
    + @pay_from(:tail, washing, done)
}

pub fn Deposit.wash(edit self, washing: Washing) -> Gold {
  claim result == (old self).yield_of(washing)
  claim @is_washed(old self, washing, 1) and result.weight() == (old self).pay(washing, 0)
  claim @placed == old @placed and @recovered.splits_into(old @recovered, result)

  // `is_washed` implies this, but only with today's shares. It has to hold whatever they become.
  claim @is_within(old self)

  found = @yield_of(washing)
  @patches = [@after(washing, :head), @after(washing, :middle), @after(washing, :tail)]
  @recovered = @recovered.plus(found)
  found
}

fn Deposit.after(self, washing: Washing, patch: Patch) -> Gold {
  @left_in(patch).minus(share(washing, patch, @left_in(patch)))
}

// However the gravel was worked in between, the same washing never pays more the second time.
pub proof fn reworking_never_pays_more(earlier: Deposit, later: Deposit, washing: Washing) {
  require later.is_within(earlier)

  claim later.pay(washing, 0) <= earlier.pay(washing, 0)

  prove every patch: Patch {
    later.pay_from(patch, washing, 0) <= earlier.pay_from(patch, washing, 0)
  } by {
    cases washing
  }
}
