// The map and the notes. First they're drawn from records that are made by hand, then they're
// opened in short games, and last they're held against a player's diary all summer.
import random
import ./game { Game, summer_of }
import ./helpers { left_mg, likely_line, marks_at, number_before, play, river_of }
import ./river { Site }
import ./summer { Digging, Trench }

fn seasoned() -> Prospector {
  Prospector {
    site: 1,
    claims: [1, 2],
    troughs: [2],
    samples: [
      Sample { site: 2, patch: :head, gold: Gold { coarse: 4 }, texture: :rough },
      Sample { site: 0, patch: :tail, gold: Gold {}, texture: none },
      Sample { site: 2, patch: :middle, gold: Gold { flakes: 1 }, texture: :worn },
      Sample { site: 2, patch: :head, gold: Gold { coarse: 3 }, texture: :rough },
    ],
    diggings: [
      Digging { site: 2, washing: :trough, gold: Gold { coarse: 30 } },
      Digging { site: 2, washing: :trough, gold: Gold { coarse: 20 } },
    ],
  }
}

test "the map shows the player, the claims and the average pan, each at its own site" {
  page = map(river_of(7), seasoned())
  lines = page.lines()
  stem = lines.find_where(line => line.ends_with("Antler")) else panic("the main stem is drawn")
  expect lines[stem].starts_with("──[A1]──@ A2 ─┴─(A3)─")
  expect lines[stem + 1].starts_with("   0    +      #120r ")
}

test "the notes list each site that was worked, in the river's order" {
  expect notes(river_of(7), Prospector {}).contains("empty")
  expect notes(river_of(7), seasoned()) == """
    The latest pan from each patch:
    Site  Ground         Head          Middle      Tail      Dug
    A1    bedrock ledge  -             -           no color  -
    A2+   gravel bar     -             -           -         -
    A3#   slow bend      150 mg rough  10 mg worn  -         2.5 g
    """
}

fn cut_trenches() -> List<Trench> {
  [
    Trench { site: 3, rock: :lesser_vein, gold: Gold { coarse: 19 } },
    Trench { site: 0, rock: :barren, gold: Gold {} },
    Trench { site: 1, rock: :mother_lode, gold: Gold { coarse: 81 } },
  ]
}

test "the map marks each trench, except where the player stands" {
  you = Prospector { site: 1, trenches: cut_trenches() }
  expect map(river_of(7), you).contains("\n─x[A1]──@ A2 ─┴─(A3)─┬*(A4)─")
  expect map(river_of(7), Prospector { ..you, site: 0 }).contains("\n─@[A1]──* A2 ─")
}

test "trenches alone fill the notes, in the river's order" {
  expect notes(river_of(7), Prospector { trenches: cut_trenches() }) == """
    Your trenches:
    Site  Found        Picked  Mined
    A1    barren rock  -       -
    A2    mother lode  4.0 g   -
    A4    lesser vein  950 mg  -
    """
}

test "the notebook doesn't call gold rough that looked worn in the pan" {
  gold = Gold { coarse: 1, flakes: 4, specks: 3 }
  you = Prospector { samples: [Sample { site: 0, patch: :head, gold, texture: :worn }] }
  expect map(river_of(7), you).contains(" 96w ")
  expect notes(river_of(7), you).contains(" 96 mg worn ")
}

test "a trace of gold never looks like none on the map" {
  blank = Sample { site: 0, patch: :head, gold: Gold {}, texture: none }
  speck = Sample { site: 0, patch: :tail, gold: Gold { specks: 1 }, texture: :fine }
  expect map(river_of(7), Prospector { samples: [blank, blank, speck] }).contains(" 1f ")
}

test "the notes keep each claim's diggings apart" {
  var you = seasoned()
  you.diggings.push(Digging { site: 1, washing: :by_hand, gold: Gold { flakes: 70 } })
  page = notes(river_of(7), you)
  expect page.lines()[3].ends_with(" 700 mg") and page.lines()[4].ends_with(" 2.5 g")
}

// With few sites and few grains, pans of every look often meet at one site.
type FewGrains = Size where it <= 12
type NearMouth = SiteId where it <= 2
data Pan { site: NearMouth, coarse: FewGrains, flakes: FewGrains, specks: u8, is_near_vein: Bool }

fn Pan.sample(self) -> Sample {
  gold = Gold { coarse: @coarse, flakes: @flakes, specks: @specks }
  Sample { site: @site, patch: :head, gold, texture: gold.texture(may_be_rough: @is_near_vein) }
}

// The map's rule, written out from README.md and NOTES.md.
fn expected_reading(samples: [Sample]) -> Text {
  if samples.is_empty() { return "" }
  mg = samples.sum(sample => sample.gold.mg())
  if mg == 0 { return "0" }

  average = (mg + samples.size - 1) / samples.size
  if samples.any(sample => sample.texture == :rough) { return "{average}r" }
  specks_mg = samples.sum(sample => 2 * sample.gold.specks)
  if 4 * specks_mg >= mg { "{average}f" } else { "{average}w" }
}

test "after every pan, the map has each site's average, and is rough if any pan there was" (
  pans: List<Pan>,
) {
  river = river_of(7)
  var you = Prospector {}
  for pan in pans {
    you.samples.push(pan.sample())
    page = map(river, you)
    for site in 0..=3 {
      expect marks_at(river.label(site), page).caption.trim()
        == expected_reading(you.samples.filter(sample => sample.site == site))
    }
  }
}

// Pans a site once for each of the looks that it should show, and reads its caption on the map.
fn reading_after(seed: u32, label: Str, looks: [Str]) -> Text {
  var game = play(seed, "go {label}").game
  for look in looks { expect game.answer("pan").contains(" {look}") }
  marks_at(label, game.answer("map")).caption.trim()
}

test "the map keeps a rough pan, whatever is panned before or after it" {
  (seed, label, looks, reading) = each(
    (1, "D1", "worn,rough,worn", "175r"),
    (241, "D1", "fine,rough,fine", "42r"),
    (28, "H1", "rough", "94r"),
    (28, "H1", "rough,worn,No color", "35r"),
  )
  expect reading_after(u32(seed), label, looks.split(',').list()) == reading
}

test "with no rough pan, the map takes a site's pans together" {
  expect reading_after(46, "A4", ["fine", "worn", "worn"]) == "245f"
}

test "the notebook shows the pans, claims, trough and digging of a short season" {
  var game = play(7, "go f4, pan, pan tail, stake, build, dig 2, down, pan, stake").game
  expect game.answer("map") == """
                  ╭─ B1 ─── B2 ───~B3~ Bear
                  │
                  │                           ╭─(E1)───(E2) Elk
                  │                           │
                  │                    ╭─~D1~─┴─~D2~───[D3]─── D4 ─── D5  Dipper
                  │                    │
                  │                    │             ╭─[H1]───~H2~───(H3) Heron
                  │                    │             │
    ──[A1]─── A2 ─┴─(A3)─┬─(A4)───~A5~─┴─ A6 ─┬─~A7~─┴─ A8 ───[A9] Antler
                         │                    │
                         │                    ╰─ F1 ───~F2~─┬@[F3]───(F4) Fox
                         │                                  │+322r  #1559r
                         │                                  ╰─~G1~───[G2] Grouse
                         │
                         ╰─[C1]───[C2]─── C3  Crow

    Water runs left.  (A1) slow bend   [A1] ledge   ~A1~ rapids   A1 gravel bar
    @ you   + claim   # trough   120r: 120 mg a pan, r rough, w worn, f fine
    * a vein that you struck   x barren rock
    [Day 13 | at F3 | 120 meals | 1 stake | nails for 1 trough | pouch 84.9 g]
    """
  expect game.answer("notes") == """
    The latest pan from each patch:
    Site  Ground         Head           Middle  Tail           Dug
    F3+   bedrock ledge  322 mg rough   -       -              -
    F4#   slow bend      1986 mg rough  -       1132 mg rough  81.5 g
    """
}

// What a player would write down about one site, from the game's answers.
data Diary {
  pans: List<SeenPan> = [],
  mark: Text = "",
  dug_mg: Int? = none,
  found: Text? = none,  // By a trench.
  picked: Text = "-",
  has_shaft: Bool = false,
  mined_mg: Int? = none,
}

data SeenPan { patch: Patch, mg: Int, texture: Texture? }

// The total of a dig or of mining is printed rounded, so `taken_mg` gives it exactly.
fn Diary.record(edit self, answer: Str, taken_mg: Int) {
  if answer.starts_with("You drive a stake") { @mark = "+" }
  if answer.contains("water runs down your trough") { @mark = "#" }
  if answer.contains("your shaft is down") { @has_shaft = true }
  if answer.starts_with("You dig for") { @dug_mg = (@dug_mg else 0) + taken_mg }
  if answer.starts_with("You mine for") { @mined_mg = (@mined_mg else 0) + taken_mg }
  if answer.starts_with("You cut a trench") {
    @found =
      ["mother lode", "lesser vein"].first_where(kind => answer.contains(kind)) else "barren rock"
    if answer.cut_text("You pick ").1 is some(rest) { @picked = rest.cut_text(" out of").0 }
  }

  for patch in Patch.all {
    if not answer.starts_with("You swirl gravel from the {patch.name} ") { continue }
    texture = Texture.all.first_where(each => answer.contains(" {each.name} "))
    @pans.push(SeenPan { patch, mg: number_before("mg.", answer), texture })
  }
}

fn Diary.check_caption(self, caption: Str) {
  expect caption[..1].trim() == @mark
  reading = caption[1..].trim()
  mg = @pans.sum(pan => pan.mg)
  looks = @pans.filter_map(pan => pan.texture)
  if @pans.is_empty() {
    expect reading == ""
  } else if looks.is_empty() {
    expect reading == "0"
  } else {
    expect looks.any(look => reading == "{mg.ceil_div(@pans.size)}{look.name[..1]}")
    expect reading.ends_with("r") == looks.has(:rough)
  }
}

// The site's row in the notes, with one space between its words.
fn Diary.row(self, site: Site) -> Text? {
  if @pans.is_empty() and @mark == "" { return none }
  latest = Patch.all.map(patch => {
    pan = @pans.last_where(each => each.patch == patch) else return "-"
    if pan.texture is some(look) { "{pan.mg} mg {look.name}" } else { "no color" }
  })

  dug = @dug_mg.map(mg => weight(mg)) else "-"
  "{site.label()}{@mark} {site.ground.title} {latest.join(" ")} {dug}"
}

fn Diary.trench_row(self, site: Site) -> Text? {
  mined = @mined_mg.map(mg => weight(mg)) else "-"
  "{site.label()}{@mark} {try @found} {@picked} {mined}"
}

fn Diary.pin(self) -> Char? {
  if (try @found) == "barren rock" { 'x' } else { '*' }
}

// The notes, with one space between their words.
fn expected_notes(river: River, diaries: [Diary]) -> Text {
  pans = river.ids().filter_map(id => diaries[id].row(river.sites[id]))
  trenches = river.ids().filter_map(id => diaries[id].trench_row(river.sites[id]))
  pan_table = "The latest pan from each patch:\nSite Ground Head Middle Tail Dug\n{pans.join("\n")}"
  trench_table = "Your trenches:\nSite Found Picked Mined\n{trenches.join("\n")}"
  match (pans.size, trenches.size) {
    (0, 0) => "Your notebook is empty. Pan some gravel first."
    (_, 0) => pan_table
    (0, _) => trench_table
    else => "{pan_table}\n\n{trench_table}"
  }
}

test "all summer, map, notes and look show just what the player has done and seen" (
  seed: u32,
  whim: u32,
) {
  var game = Game(seed), rng = random.new(whim)
  river = summer_of(game).field.river
  var diaries = List.filled(river.sites.size, Diary {})
  while not game.is_over() {
    page = game.answer("map")
    for id, diary in diaries {
      marks = marks_at(river.label(id), page)
      expect marks.pin == if id == summer_of(game).you.site { '@' } else { diary.pin() }
      diary.check_caption(marks.caption)
    }

    notes = game.answer("notes").lines().map(row => row.words().list().join(" "))
    expect notes.join("\n") == expected_notes(river, diaries)

    look = game.answer("look").replace("\n", " ")
    here = diaries[summer_of(game).you.site]
    expect look.contains("This is your claim.") == (here.mark != "")
    expect look.contains("Your trough stands ready.") == (here.mark == "#")
    expect look.contains("Your shaft stands ready.") == here.has_shaft
    for kind in ["barren rock", "lesser vein", "mother lode"] {
      expect look.contains(kind) == (here.found == kind)
    }

    for line in ["look", "map"] {
      expect game.answer(line).ends_with(narration.status(river, summer_of(game).you))
    }

    had_mg = left_mg(summer_of(game))
    answer = game.answer(likely_line(summer_of(game), edit rng))
    diaries[summer_of(game).you.site].record(answer, had_mg - left_mg(summer_of(game)))
  }
}
