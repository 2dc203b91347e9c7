// Ages of floods, which wear grains from a vein and carry them down its course to the sea.
import random { Rng }
import ./gold { Gold, coarse_mg, flake_mg, speck_mg, total_weight }
import ./river { Ground }

const flood_count = 400

// A flood's strength and a bed's depth are percentages of the usual.
pub type Strength = Int where 20 <= it <= 180
pub type Depth = Int where 60 <= it <= 150

pub fn history(edit rng: Rng) -> List<Strength> {
  List.filled_by(flood_count, _ => rng.between(20, 180))
}

// A site, as a flood meets it. Its depth is hidden, so that two bends needn't be alike.
pub data Bed { ground: Ground, depth: Depth }

pub fn Bed.under(ground: Ground, edit rng: Rng) -> Bed {
  Bed { ground, depth: rng.between(60, 150) }
}

// About how many floods a grain of each size sits through before it moves on.
data Hold { coarse: Int, flakes: Int, specks: Int }

table hold_of(ground: Ground) -> Hold {
  :rapids => Hold { coarse: 14, flakes: 4, specks: 1 }
  :bar    => Hold { coarse: 60, flakes: 12, specks: 3 }
  :ledge  => Hold { coarse: 140, flakes: 22, specks: 2 }
  :bend   => Hold { coarse: 70, flakes: 40, specks: 19 }
}

// How many grains in a hundred break into the next size, on the way from one site to the next.
const coarse_breakage = 55
const flake_breakage = 30

// The grains that a flood picks up from a bed. It never takes more than there are.
fn lifted(gold: Gold, bed: Bed, flood: Strength) -> Gold {
  hold = hold_of(bed.ground)
  Gold {
    coarse: gold.coarse * flood / (flood + hold.coarse * bed.depth),
    flakes: gold.flakes * flood / (flood + hold.flakes * bed.depth),
    specks: gold.specks * flood / (flood + hold.specks * bed.depth),
  }
}

fn tumbled(gold: Gold) -> Gold {
  claim result.mg() == gold.mg() and result.coarse <= gold.coarse

  // This rounds up, or the last coarse grain of every flood would reach the sea unbroken.
  broken_coarse = (gold.coarse * coarse_breakage).ceil_div(100)
  broken_flakes = gold.flakes * flake_breakage / 100
  Gold {
    coarse: gold.coarse - broken_coarse,
    flakes: gold.flakes - broken_flakes + broken_coarse * (coarse_mg / flake_mg),
    specks: gold.specks + broken_flakes * (flake_mg / speck_mg),
  }
}

pub data Trail { settled: List<Gold>, lost_to_sea: Gold }

pub spec fn Trail.weight(self) -> Int { total_weight(@settled) + @lost_to_sea.weight() }

// Runs the floods down a course, whose first bed is at a vein that gives up `shed` to each of them.
pub fn carry(shed: Gold, course: [Bed], floods: [Strength]) -> Trail {
  claim result.settled.size == course.size
  claim result.weight() == shed.weight() * floods.size

  var settled = List.filled(course.size, Gold {}), lost_to_sea = Gold {}
  for done, flood in floods {
    // Between floods, no gold is on the move.
    invariant total_weight(settled) + lost_to_sea.weight() == shed.weight() * done

    var arriving = shed
    for at, bed in course {
      invariant total_weight(settled) + arriving.weight() + lost_to_sea.weight()
        == shed.weight() * (done + 1)

      leaving = lifted(settled[at], bed, flood)
      settled[at] = settled[at].minus(leaving).plus(arriving)
      arriving = tumbled(leaving)
    }

    lost_to_sea = lost_to_sea.plus(arriving)
  }

  Trail { settled, lost_to_sea }
}
