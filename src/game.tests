import random
import ./deposit { Deposit }
import ./gold { Gold, Texture }
import ./helpers { left_mg, likely_line, marks_at, play }
import ./narration { weight }
import ./river { Site, SiteId }

test "up keeps to the stream past every fork, and both ends stop a walk" {
  expect play(7, "up, ".repeat(7) + "up").last_answer().contains("| at A9 | 142 meals |")
  expect play(7, "up, ".repeat(8) + "up").last_answer() == "The stream begins here."
  expect play(7, "up, up, down").last_answer().contains("| at A2 | 147 meals |")
  expect play(7, "down").last_answer().starts_with("Only the sea")
}

test "pans try each patch in turn" {
  expect play(7, "pan").last_answer().contains("from the head")
  expect play(7, "pan, pan").last_answer().contains("from the middle")
  expect play(7, "pan middle, pan, pan").last_answer().contains("from the tail")
  expect play(7, "pan, up, pan").last_answer().contains("from the head")
}

test "mistakes, refusals and looking around cost nothing" {
  lines = "dance, dig, build, shaft, mine, go a1, down, look, help, map, notes, undo"
  expect play(7, each(lines.split_text(", ").list())).game == Game(7)
}

test "a dig that's too long says how much food is left" {
  expect play(7, "stake, dig 50").last_answer()
    == "Too few meals. You have food for 149 steps or pans, or 49 days of heavy work."
}

test "a long dig's weights are never split from their units" {
  expect play(7, "a4, stake, dig 45").last_answer().lines().all(line => not starts_with_unit(line))
}

fn starts_with_unit(line: Str) -> Bool {
  line.words().first() is some("g" | "g," | "g." | "mg" | "mg," | "mg.")
}

test "any orders can be played through to autumn, in lines that fit a terminal" (
  seed: u32,
  given: List<Order>,
) {
  var game = Game(seed)
  sites = game.summer.field.river.sites.size
  for order in given {
    answer = game.obey(if order is :go(site) { :go(site % sites) } else { order })
    expect answer.lines().all(line => line.char_count() < 80)
    if game.summer.is_over() { break }
  }

  expect game.ending().lines().all(line => line.char_count() < 80)
}

test "the status line fits a terminal with a heavy pouch" {
  answer = play(7, "a4, stake, dig 14").last_answer()
  expect answer.ends_with(" g]") and answer.lines().all(line => line.char_count() < 80)
}

// Each site is three steps below a vein, and its last pan is half coarse only through rounding.
test "worked-out gravel doesn't look rough far from a vein" {
  (seed, before, pans) = each((942, "c2", 135), (3623, "a6, stake, build, dig 2", 86))
  answer = play(u32(seed), before + ", pan tail".repeat(pans)).last_answer()
  expect answer.contains("1 coarse grain, 4 flakes, 3 specks. In all, 96 mg.\nIt's worn")
}

// The number that's printed before a word, or 0 if the word isn't there.
fn number_before(word: Str, answer: Str) -> Int {
  words = answer.words().list()
  at = words.find_where(each => each.starts_with(word)) else return 0
  words[at - 1].replace(",", "").to_int() else panic("a number comes first")
}

fn check_pan(answer: Str, patch: Patch, before: Deposit, after: Deposit) {
  gone = before.left_in(patch).minus(after.left_in(patch))
  expect answer.contains("from the {patch.name} ")
  expect answer.contains("No color") == gone.is_empty()
  expect number_before("mg.", answer) == gone.mg()
  expect gone == Gold {
    coarse: number_before("coarse", answer),
    flakes: number_before("flake", answer),
    specks: number_before("speck", answer),
  }
}

// Digs the same days again one at a time, and weighs the gravel after each.
fn check_dig(answer: Str, days: Int, before: Summer, after: Summer) {
  site = before.you.site
  var again = copy before, daily = List<Text>()
  for _ in 0..days {
    had = again.field.deposits[site].left().mg()
    again.perform(:dig(1))
    daily.push(weight(had - again.field.deposits[site].left().mg()))
  }

  expect again == after

  gone = left_mg(before) - left_mg(after)
  tool = if before.you.troughs.has(site) { "through the trough" } else { "by hand" }
  told = answer.replace("\n", " ")
  expect number_before("day", told) == days
  expect told.contains("and wash {weight(gone)} {tool}.")
  expect told.contains("Day by day: {daily.join(", ")}.") == (days > 1 and gone > 0)
  expect told.contains("nothing to be had") == (daily[days - 1] == "0 mg")
}

fn check_trench(answer: Str, before: Summer, after: Summer) {
  expect after.field.deposits == before.field.deposits
  gone = left_mg(before) - left_mg(after)
  expect answer.contains("Barren rock") == (gone == 0)
  expect answer.contains("You pick {weight(gone)} out of the quartz.") == (gone > 0)
  for at, vein in before.field.veins {
    taken = vein.left.minus(after.field.veins[at].left)
    expect taken
      == Gold { coarse: if vein.site == before.you.site { vein.left.coarse / 100 } else { 0 } }
  }
}

fn check_mine(answer: Str, days: Int, before: Summer, after: Summer) {
  expect after.field.deposits == before.field.deposits
  var daily = List<Text>()
  for at, vein in before.field.veins {
    var grains = vein.left.coarse
    for _ in 0..if vein.site == before.you.site { days } else { 0 } {
      daily.push(weight(grains / 10 * 50))
      grains -= grains / 10
    }

    expect after.field.veins[at].left == Gold { coarse: grains }
  }

  told = answer.replace("\n", " ")
  expect number_before("day", told) == days and daily.size == days
  expect told.contains("and crush {weight(left_mg(before) - left_mg(after))} from the ore.")
  expect told.contains("Day by day: {daily.join(", ")}.") == (days > 1)
}

test "all summer, the player is told just what left the gravel and the veins" (
  seed: u32,
  whim: u32,
) {
  var game = Game(seed), rng = random.new(whim)
  spring = game.summer
  while not game.is_over() {
    before = game.summer
    line = likely_line(game.summer, edit rng)
    answer = game.answer(line)
    expect not answer.lines().any(starts_with_unit)
    after = game.summer
    if after == before { continue }

    expect after.field.veins == before.field.veins or line == "trench" or line.starts_with("mine")
    site = before.you.site
    match line.words().list() {
      ["pan", name] => {
        patch = Patch.from_name(name) else panic("the line names a patch")
        check_pan(answer, patch, before.field.deposits[site], after.field.deposits[site])
        texture = after.you.samples[before.you.samples.size].texture
        for each in Texture.all { expect answer.contains(" {each.name} ") == (texture == each) }
      }
      ["dig", days] =>
        check_dig(answer, days.to_int() else panic("the line has days"), before, after)
      ["trench"] => check_trench(answer, before, after)
      ["mine", days] =>
        check_mine(answer, days.to_int() else panic("the line has days"), before, after)
      else => {}
    }

    if not game.is_over() {
      expect answer.ends_with("| pouch {weight(left_mg(spring) - left_mg(after))}]")
    }
  }

  expect game.ending().starts_with(autumn.report(spring, game.summer))
  expect not game.ending().lines().any(starts_with_unit)
}

test "the status line counts the days, and what's left on the mule" {
  answer = play(7, "f4, pan, stake, build, dig 10").last_answer()
  expect answer.ends_with(
    "[Day 19 | at F4 | 100 meals | 2 stakes | nails for 1 trough | pouch 258.9 g]"
  )
}

test "looking around names the sites above and below" {
  answer = play(7, "a3, look").last_answer()
  expect answer.contains(
    "  Up:   A4 (slow bend), or the fork to C1 (bedrock ledge)\n  Down: A2 (gravel bar)\n"
  )
}

test "each refusal gives its own reason" {
  (lines, reason) = each(
    ("a1", "You're already there."),
    ("stake, stake", "This site is already your claim."),
    ("stake, up, stake, up, stake, up, stake", "You've driven all of your stakes."),
    ("dig", "You can only dig or build on a claim that you've staked."),
    ("stake, build, build", "You already have a trough here."),
    (
      "stake, build, up, stake, build, up, stake, build",
      "You have no nails left for another trough.",
    ),
    ("trench, trench", "You've already cut a trench here."),
    ("f4, trench, stake, mine", "You can only mine where you've sunk a shaft."),
  )
  expect play(7, lines).last_answer() == reason
}

test "a trench tells what it found, and so does arriving or looking there later" {
  (site, found, recalled) = each(
    ("f3", ". Barren rock: there's no vein at F3.", "found barren rock"),
    (
      "g2",
      ", and strike a lesser vein!\nYou pick 2.0 g out of the quartz.",
      "struck a lesser vein",
    ),
    (
      "f4",
      ", and strike the mother lode!\nYou pick 4.0 g out of the quartz.",
      "struck the mother lode",
    ),
  )
  trenched = play(7, "{site}, trench").last_answer()
  expect trenched.starts_with("You cut a trench across the hillside{found}\n[")
  expect not play(7, "{site}, trench, down").last_answer().contains("trench")
  for answer in [
    play(7, "{site}, trench, look").last_answer(),
    play(7, "{site}, trench, down, {site}").last_answer(),
  ] {
    expect answer.replace("\n", " ").contains(". Your trench {recalled}.   Up:")
  }
}

test "a trench strikes a vein exactly where autumn shows one, and of the same kind" (seed: u32) {
  spring = Game(seed)
  page = spring.ending()
  for site in spring.summer.field.river.sites {
    var game = copy spring
    _ = game.answer(site.label())
    answer = game.answer("trench")
    expect answer.contains("Barren rock") == (marks_at(site.label(), page).pin is none)
    for kind in ["mother lode", "lesser vein"] {
      expect answer.contains("{kind}!") == page.contains("\n{site.label()}  {kind} ")
    }
  }
}

// River 7 has veins at F4, G2 and A9. Most of these games have later reasons to refuse as well.
test "a shaft is refused for the first reason that applies" {
  two_troughs = "stake, build, up, stake, build"
  (before, reason) = each(
    ("{two_troughs}, dig 40, up", "You can only dig or build on a claim that you've staked."),
    ("f4, trench", "You can only dig or build on a claim that you've staked."),
    ("{two_troughs}, f4, stake, dig 39", "A shaft needs a vein that your trench has struck."),
    ("f4, trench, down, trench, stake", "A shaft needs a vein that your trench has struck."),
    ("f4, trench, stake, shaft, build, dig 39", "You already have a shaft here."),
    ("{two_troughs}, f4, trench, stake, dig 38", "You have no nails left for a shaft."),
    (
      "f4, trench, stake, dig 43",
      "Too few meals. You have food for 8 steps or pans, or 2 days of heavy work.",
    ),
  )
  expect play(7, "{before}, shaft").last_answer() == reason
}

test "shafts and troughs share the nails" {
  one_shaft = "f4, trench, stake, shaft"
  expect play(7, one_shaft).last_answer() == """
    After 3 days of blasting and timbering, your shaft is down to the ore.
    [Day 10 | at F4 | 128 meals | 2 stakes | nails for 1 trough | pouch 4.0 g]
    """

  both = "{one_shaft}, {each("build", "g2, trench, stake, shaft")}"
  expect play(7, both).last_answer().contains("| nails for 0 troughs |")
  expect play(7, "{both}, a9, trench, stake, shaft").last_answer()
    == "You have no nails left for a shaft."
  expect play(7, "{both}, a9, stake, build").last_answer()
    == "You have no nails left for another trough."
}

test "mining is reported as a dig is, and a trough makes no difference to it" {
  sunk = "f4, trench, stake, shaft, {each("look", "build")}"
  one_day = play(7, "{sunk}, mine").last_answer()
  expect one_day.starts_with("You mine for 1 day, and crush 40.5 g from the ore.\n[")
  expect play(7, "{sunk}, mine, mine 4").last_answer().starts_with("""
    You mine for 4 days, and crush 125.5 g from the ore. Day by day: 36.5 g,
    32.8 g, 29.5 g, 26.6 g.
    [
    """)
}

test "looking tells of the claim, the trough, the trench and then the shaft" {
  expect play(7, "f4, trench, stake, shaft, build, look").last_answer().starts_with("""
    F4, on the Fox. The current slows around a wide bend, and drops what it
    carries. This is your claim. Your trough stands ready. Your trench struck the
    mother lode. Your shaft stands ready.
    """)
}

// Pans a site once for each of the looks that it should show, and reads its caption on the map.
fn reading_after(seed: u32, label: Str, looks: [Str]) -> Text {
  var game = play(seed, "go {label}").game
  for look in looks { expect game.answer("pan").contains(" {look}") }
  marks_at(label, game.answer("map")).caption.trim()
}

test "the map keeps a rough pan, whatever is panned before or after it" {
  (seed, label, looks, reading) = each(
    (1, "D1", "worn,rough,worn", "175r"),
    (241, "D1", "fine,rough,fine", "42r"),
    (28, "H1", "rough", "94r"),
    (28, "H1", "rough,worn,No color", "35r"),
  )
  expect reading_after(u32(seed), label, looks.split(',').list()) == reading
}

test "with no rough pan, the map takes a site's pans together" {
  expect reading_after(46, "A4", ["fine", "worn", "worn"]) == "245f"
}

test "the notebook shows the pans, claims, trough and digging of a short season" {
  var game = play(7, "go f4, pan, pan tail, stake, build, dig 2, down, pan, stake").game
  expect game.answer("map") == """
                  ╭─ B1 ─── B2 ───~B3~ Bear
                  │
                  │                           ╭─(E1)───(E2) Elk
                  │                           │
                  │                    ╭─~D1~─┴─~D2~───[D3]─── D4 ─── D5  Dipper
                  │                    │
                  │                    │             ╭─[H1]───~H2~───(H3) Heron
                  │                    │             │
    ──[A1]─── A2 ─┴─(A3)─┬─(A4)───~A5~─┴─ A6 ─┬─~A7~─┴─ A8 ───[A9] Antler
                         │                    │
                         │                    ╰─ F1 ───~F2~─┬@[F3]───(F4) Fox
                         │                                  │+322r  #1559r
                         │                                  ╰─~G1~───[G2] Grouse
                         │
                         ╰─[C1]───[C2]─── C3  Crow

    Water runs left.  (A1) slow bend   [A1] ledge   ~A1~ rapids   A1 gravel bar
    @ you   + claim   # trough   120r: 120 mg a pan, r rough, w worn, f fine
    * a vein that you struck   x barren rock
    [Day 13 | at F3 | 120 meals | 1 stake | nails for 1 trough | pouch 84.9 g]
    """
  expect game.answer("notes") == """
    The latest pan from each patch:
    Site  Ground         Head           Middle  Tail           Dug
    F3+   bedrock ledge  322 mg rough   -       -              -
    F4#   slow bend      1986 mg rough  -       1132 mg rough  81.5 g
    """
}

// What a player would write down about one site, from the game's answers.
data Diary {
  pans: List<SeenPan> = [],
  mark: Text = "",
  dug_mg: Int? = none,
  found: Text? = none,  // By a trench.
  picked: Text = "-",
  has_shaft: Bool = false,
  mined_mg: Int? = none,
}

data SeenPan { patch: Patch, mg: Int, texture: Texture? }

// The total of a dig or of mining is printed rounded, so `taken_mg` gives it exactly.
fn Diary.record(edit self, answer: Str, taken_mg: Int) {
  if answer.starts_with("You drive a stake") { @mark = "+" }
  if answer.contains("water runs down your trough") { @mark = "#" }
  if answer.contains("your shaft is down") { @has_shaft = true }
  if answer.starts_with("You dig for") { @dug_mg = (@dug_mg else 0) + taken_mg }
  if answer.starts_with("You mine for") { @mined_mg = (@mined_mg else 0) + taken_mg }
  if answer.starts_with("You cut a trench") {
    @found =
      ["mother lode", "lesser vein"].first_where(kind => answer.contains(kind)) else "barren rock"
    if answer.cut_text("You pick ").1 is some(rest) { @picked = rest.cut_text(" out of").0 }
  }

  for patch in Patch.all {
    if not answer.starts_with("You swirl gravel from the {patch.name} ") { continue }
    texture = Texture.all.first_where(each => answer.contains(" {each.name} "))
    @pans.push(SeenPan { patch, mg: number_before("mg.", answer), texture })
  }
}

fn Diary.check_caption(self, caption: Str) {
  expect caption[..1].trim() == @mark
  reading = caption[1..].trim()
  mg = @pans.sum(pan => pan.mg)
  looks = @pans.filter_map(pan => pan.texture)
  if @pans.is_empty() {
    expect reading == ""
  } else if looks.is_empty() {
    expect reading == "0"
  } else {
    expect looks.any(look => reading == "{mg.ceil_div(@pans.size)}{look.name[..1]}")
    expect reading.ends_with("r") == looks.has(:rough)
  }
}

// The site's row in the notes, with one space between its words.
fn Diary.row(self, site: Site) -> Text? {
  if @pans.is_empty() and @mark == "" { return none }
  latest = Patch.all.map(patch => {
    pan = @pans.last_where(each => each.patch == patch) else return "-"
    if pan.texture is some(look) { "{pan.mg} mg {look.name}" } else { "no color" }
  })

  dug = @dug_mg.map(mg => weight(mg)) else "-"
  "{site.label()}{@mark} {site.ground.title} {latest.join(" ")} {dug}"
}

fn Diary.trench_row(self, site: Site) -> Text? {
  mined = @mined_mg.map(mg => weight(mg)) else "-"
  "{site.label()}{@mark} {try @found} {@picked} {mined}"
}

fn Diary.pin(self) -> Char? {
  if (try @found) == "barren rock" { 'x' } else { '*' }
}

// The notes, with one space between their words.
fn expected_notes(river: River, diaries: [Diary]) -> Text {
  pans = river.ids().filter_map(id => diaries[id].row(river.sites[id]))
  trenches = river.ids().filter_map(id => diaries[id].trench_row(river.sites[id]))
  pan_table = "The latest pan from each patch:\nSite Ground Head Middle Tail Dug\n{pans.join("\n")}"
  trench_table = "Your trenches:\nSite Found Picked Mined\n{trenches.join("\n")}"
  match (pans.size, trenches.size) {
    (0, 0) => "Your notebook is empty. Pan some gravel first."
    (_, 0) => pan_table
    (0, _) => trench_table
    else => "{pan_table}\n\n{trench_table}"
  }
}

test "all summer, map, notes and look show just what the player has done and seen" (
  seed: u32,
  whim: u32,
) {
  var game = Game(seed), rng = random.new(whim)
  river = game.summer.field.river
  var diaries = List.filled(river.sites.size, Diary {})
  while not game.is_over() {
    page = game.answer("map")
    for id, diary in diaries {
      marks = marks_at(river.label(id), page)
      expect marks.pin == if id == game.summer.you.site { '@' } else { diary.pin() }
      diary.check_caption(marks.caption)
    }

    notes = game.answer("notes").lines().map(row => row.words().list().join(" "))
    expect notes.join("\n") == expected_notes(river, diaries)

    look = game.answer("look").replace("\n", " ")
    here = diaries[game.summer.you.site]
    expect look.contains("This is your claim.") == (here.mark != "")
    expect look.contains("Your trough stands ready.") == (here.mark == "#")
    expect look.contains("Your shaft stands ready.") == here.has_shaft
    for kind in ["barren rock", "lesser vein", "mother lode"] {
      expect look.contains(kind) == (here.found == kind)
    }

    for line in ["look", "map"] {
      expect game.answer(line).ends_with(narration.status(river, game.summer.you))
    }

    had_mg = left_mg(game.summer)
    answer = game.answer(likely_line(game.summer, edit rng))
    diaries[game.summer.you.site].record(answer, had_mg - left_mg(game.summer))
  }
}

// Each order with all of its spellings, the long form first. Walks go to `site`.
fn spellings(river: River, site: SiteId) -> List<(Order, Text)> {
  label = river.label(site)
  [
    (:go(site), "go {label}, {label}"),
    (:up, "up, u, go up"),
    (:down, "down, d, go down"),
    (:pan(none), "pan, p"),
    (:pan(:head), "pan head, p head"),
    (:pan(:middle), "pan middle, p middle"),
    (:pan(:tail), "pan tail, p tail"),
    (:stake, "stake, claim, stake claim"),
    (:build, "build, build trough"),
    (:dig(1), "dig 1, dig"),
    (:trench, "trench"),
    (:shaft, "shaft, build shaft"),
    (:mine(1), "mine 1, mine"),
    (:look, "look, l"),
    (:map, "map, m"),
    (:notes, "notes, n, notebook"),
    (:help, "help, ?"),
    (:undo, "undo"),
    (:home, "home, quit, go home"),
  ]
}

test "all summer, every spelling gets its order's answer and leaves the same game" (
  seed: u32,
  whim: u32,
) {
  var game = Game(seed), rng = random.new(whim)
  river = game.summer.field.river
  while not game.is_over() {
    for (order, lines) in spellings(river, rng.below(river.sites.size)) {
      var obeyed = copy game
      answer = obeyed.obey(order)
      expect obeyed.has_gone_home == (order == :home)
      for line in lines.split_text(", ") {
        var typed = copy game
        expect typed.answer(if rng.below(2) == 0 { line } else { line.upper_ascii() }) == answer
        expect typed == obeyed
      }
    }

    _ = game.answer(likely_line(game.summer, edit rng))
  }
}
