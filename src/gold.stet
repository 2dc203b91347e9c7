// Gold is counted in whole grains, of three sizes. A grain leaves its vein coarse and rough, and
// the river breaks it into flakes and then into specks.

pub const coarse_mg = 50
pub const flake_mg = 10
pub const speck_mg = 2

pub data Gold { coarse: Size = 0, flakes: Size = 0, specks: Size = 0 }

// The weight in milligrams, for claims, whose sums can't overflow.
pub spec fn Gold.weight(self) -> Int { 50 * @coarse + 10 * @flakes + 2 * @specks }

pub spec fn total_weight(heaps: [Gold]) -> Int { heaps.sum(gold => gold.weight()) }

pub fn Gold.mg(self) -> Int {
  claim result == @weight()

  @coarse * coarse_mg + @flakes * flake_mg + @specks * speck_mg
}

pub fn Gold.is_empty(self) -> Bool { self == Gold {} }

pub fn Gold.plus(self, other: Gold) -> Gold {
  Gold {
    coarse: @coarse + other.coarse,
    flakes: @flakes + other.flakes,
    specks: @specks + other.specks,
  }
}

pub fn Gold.minus(self, other: Gold) -> Gold {
  Gold {
    coarse: @coarse - other.coarse,
    flakes: @flakes - other.flakes,
    specks: @specks - other.specks,
  }
}

// One grain in every `parts` of each size, rounded down.
pub fn Gold.one_in(self, parts: Int) -> Gold {
  require parts >= 1

  Gold { coarse: @coarse / parts, flakes: @flakes / parts, specks: @specks / parts }
}

// Whether these are the grains of `first` and `second` together, size for size.
pub spec fn Gold.splits_into(self, first: Gold, second: Gold) -> Bool {
  @coarse == first.coarse + second.coarse
    and @flakes == first.flakes + second.flakes
    and @specks == first.specks + second.specks
}

// Whether `other` has at least as many grains of each size.
pub spec fn Gold.is_within(self, other: Gold) -> Bool {
  @coarse <= other.coarse and @flakes <= other.flakes and @specks <= other.specks
}

// How gold looks at a glance, which tells how far it has come.
pub type Texture = rough | worn | fine

// The mix of grains can't be trusted alone, since a pan of only a few may be half coarse by chance.
pub fn Gold.texture(self, may_be_rough: Bool) -> Texture? {
  if @is_empty() { return none }
  if may_be_rough and @coarse * coarse_mg * 2 >= @mg() { return :rough }
  if @specks * speck_mg * 4 >= @mg() { :fine } else { :worn }
}

expect Gold { coarse: 1, flakes: 2, specks: 3 }.mg() == 76
expect Gold {}.texture(may_be_rough: true) is none
expect Gold { coarse: 1, flakes: 5 }.texture(may_be_rough: true) == :rough
expect Gold { coarse: 1, flakes: 5 }.texture(may_be_rough: false) == :worn
expect Gold { coarse: 1, flakes: 6 }.texture(may_be_rough: true) == :worn
expect Gold { flakes: 3, specks: 4 }.texture(may_be_rough: true) == :worn
expect Gold { flakes: 3, specks: 5 }.texture(may_be_rough: true) == :fine
