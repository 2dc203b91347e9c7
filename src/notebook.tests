import ./helpers { marks_at, river_of }
import ./summer { Digging, Trench }

fn seasoned() -> Prospector {
  Prospector {
    site: 1,
    claims: [1, 2],
    troughs: [2],
    samples: [
      Sample { site: 2, patch: :head, gold: Gold { coarse: 4 }, texture: :rough },
      Sample { site: 0, patch: :tail, gold: Gold {}, texture: none },
      Sample { site: 2, patch: :middle, gold: Gold { flakes: 1 }, texture: :worn },
      Sample { site: 2, patch: :head, gold: Gold { coarse: 3 }, texture: :rough },
    ],
    diggings: [
      Digging { site: 2, washing: :trough, gold: Gold { coarse: 30 } },
      Digging { site: 2, washing: :trough, gold: Gold { coarse: 20 } },
    ],
  }
}

test "the map shows the player, the claims and the average pan, each at its own site" {
  page = map(river_of(7), seasoned())
  lines = page.lines()
  stem = lines.find_where(line => line.ends_with("Antler")) else panic("the main stem is drawn")
  expect lines[stem].starts_with("──[A1]──@ A2 ─┴─(A3)─")
  expect lines[stem + 1].starts_with("   0    +      #120r ")
}

test "the notes list each site that was worked, in the river's order" {
  expect notes(river_of(7), Prospector {}).contains("empty")
  expect notes(river_of(7), seasoned()) == """
    The latest pan from each patch:
    Site  Ground         Head          Middle      Tail      Dug
    A1    bedrock ledge  -             -           no color  -
    A2+   gravel bar     -             -           -         -
    A3#   slow bend      150 mg rough  10 mg worn  -         2.5 g
    """
}

fn cut_trenches() -> List<Trench> {
  [
    Trench { site: 3, rock: :lesser_vein, gold: Gold { coarse: 19 } },
    Trench { site: 0, rock: :barren, gold: Gold {} },
    Trench { site: 1, rock: :mother_lode, gold: Gold { coarse: 81 } },
  ]
}

test "the map marks each trench, except where the player stands" {
  you = Prospector { site: 1, trenches: cut_trenches() }
  expect map(river_of(7), you).contains("\n─x[A1]──@ A2 ─┴─(A3)─┬*(A4)─")
  expect map(river_of(7), Prospector { ..you, site: 0 }).contains("\n─@[A1]──* A2 ─")
}

test "trenches alone fill the notes, in the river's order" {
  expect notes(river_of(7), Prospector { trenches: cut_trenches() }) == """
    Your trenches:
    Site  Found        Picked  Mined
    A1    barren rock  -       -
    A2    mother lode  4.0 g   -
    A4    lesser vein  950 mg  -
    """
}

test "the notebook doesn't call gold rough that looked worn in the pan" {
  gold = Gold { coarse: 1, flakes: 4, specks: 3 }
  you = Prospector { samples: [Sample { site: 0, patch: :head, gold, texture: :worn }] }
  expect map(river_of(7), you).contains(" 96w ")
  expect notes(river_of(7), you).contains(" 96 mg worn ")
}

test "a trace of gold never looks like none on the map" {
  blank = Sample { site: 0, patch: :head, gold: Gold {}, texture: none }
  speck = Sample { site: 0, patch: :tail, gold: Gold { specks: 1 }, texture: :fine }
  expect map(river_of(7), Prospector { samples: [blank, blank, speck] }).contains(" 1f ")
}

test "the notes keep each claim's diggings apart" {
  var you = seasoned()
  you.diggings.push(Digging { site: 1, washing: :by_hand, gold: Gold { flakes: 70 } })
  page = notes(river_of(7), you)
  expect page.lines()[3].ends_with(" 700 mg") and page.lines()[4].ends_with(" 2.5 g")
}

// With few sites and few grains, pans of every look often meet at one site.
type FewGrains = Size where it <= 12
type NearMouth = SiteId where it <= 2
data Pan { site: NearMouth, coarse: FewGrains, flakes: FewGrains, specks: u8, is_near_vein: Bool }

fn Pan.sample(self) -> Sample {
  gold = Gold { coarse: @coarse, flakes: @flakes, specks: @specks }
  Sample { site: @site, patch: :head, gold, texture: gold.texture(may_be_rough: @is_near_vein) }
}

// The map's rule, written out from NOTES.md.
fn expected_reading(samples: [Sample]) -> Text {
  if samples.is_empty() { return "" }
  mg = samples.sum(sample => sample.gold.mg())
  if mg == 0 { return "0" }

  average = (mg + samples.size - 1) / samples.size
  if samples.any(sample => sample.texture == :rough) { return "{average}r" }
  specks_mg = samples.sum(sample => 2 * sample.gold.specks)
  if 4 * specks_mg >= mg { "{average}f" } else { "{average}w" }
}

test "after every pan, the map has each site's average, and is rough if any pan there was" (
  pans: List<Pan>,
) {
  river = river_of(7)
  var you = Prospector {}
  for pan in pans {
    you.samples.push(pan.sample())
    page = map(river, you)
    for site in 0..=3 {
      expect marks_at(river.label(site), page).caption.trim()
        == expected_reading(you.samples.filter(sample => sample.site == site))
    }
  }
}
