// Autumn's map, ledger and reckoning, and the summer that the player is measured against.
import ./deposit { Patch }
import ./helpers { marks_at, play }

fn with_trough_at(summer: Summer, site: SiteId) -> Summer {
  set_up_at(summer, Stop { site, setup: [:build], day: :dig(1) })
}

test "autumn shows every vein, and fits in 80 columns" (seed: u32) {
  spring = Summer(seed)
  page = report(spring, spring)
  expect whole_river(spring).count("*") - 1 == spring.field.veins.size  // One is in the key.
  expect page.lines().all(line => line.char_count() < 80)
  expect page.contains("You take home 0 mg") and page.ends_with("blisters and a story.")
}

test "the ledger lists even a poor claim, and its total is the pouch" (seed: u32) {
  var summer = Summer(seed)
  ranked = richest_first(summer.field)
  poorest = ranked[ranked.size - 1]
  summer.perform(:pan(:head))
  summer = with_trough_at(with_trough_at(summer, poorest), ranked[0])
  summer.perform(:dig(5))

  table_text = ledger(summer)
  rows = table_text.lines()[summer.field.veins.size..]
  expect rows[1].starts_with("{summer.field.river.label(ranked[0])}#")
  expect rows[7].starts_with("{summer.field.river.label(poorest)}#")
  total = rows[9].words().list()
  expect total[5..7].join(" ") == weight(summer.you.pouch_mg())
}

test "hindsight spends the summer's food, and playing that way earns the best verdict" (seed: u32) {
  spring = Summer(seed)
  knowing = hindsight(spring)
  expect knowing.you.shafts.size == 1 and knowing.you.troughs.size == 1 and knowing.you.meals < 3
  page = report(spring, knowing)
  expect page.contains("100%") and page.ends_with("name it after you.")
}

// A shaft and a trough at the mother lode, a claim that's dug by hand just below it, and pans down
// to the mouth.
fn after_a_season(spring: Summer) -> Summer {
  course = spring.field.river.course(spring.field.veins[0].site)
  var summer = with_trough_at(spring, course[0])
  for work in [Work.trench, :shaft, :mine(3), :dig(6), :walk(course[1]), :stake, :dig(4)] {
    summer.perform(work)
  }

  for site in course[2..] {
    summer.perform(:walk(site))
    summer.perform(:pan(:middle))
  }

  summer
}

// Weighs the gravel itself, and not the deposit's own account of it, which the report prints.
fn in_gravel(summer: Summer, site: SiteId) -> Int {
  Patch.all.sum(patch => summer.field.deposits[site].left_in(patch).mg())
}

test "the map has each vein, each claim and the spring's grams at their own sites" (seed: u32) {
  spring = Summer(seed)
  ended = after_a_season(spring)
  page = report(spring, ended)
  for id, site in spring.field.river.sites {
    marks = marks_at(site.label(), page)
    has_vein = spring.field.veins.any(vein => vein.site == id)
    expect marks.pin == if has_vein { '*' } else { none }
    expect marks.caption[..1] == match ended.you.claims.find(id) {
      some(0) => "#"
      some(_) => "+"
      none => " "
    }

    mg = in_gravel(spring, id)
    expect marks.caption[1..].trim() == if mg == 0 { "" } else { "{(mg + 999) / 1000}g" }
  }
}

test "the vein that sheds the most is named as the mother lode, and the rest after it" (seed: u32) {
  spring = Summer(seed)
  field = spring.field
  labels = field.veins.sorted_by(vein => -vein.shed.mg()).map(vein => field.river.label(vein.site))
  expect report(spring, spring)
    .lines()
    .has("The mother lode was at {labels[0]}. Lesser veins: {labels[1..].sorted().join(", ")}.")
}

fn in_vein(summer: Summer, site: SiteId) -> Int {
  summer.field.veins.sum(vein => if vein.site == site { vein.left.mg() } else { 0 })
}

// What some sites' gravel and some sites' veins hold.
fn held(summer: Summer, gravel: [SiteId], ore: [SiteId]) -> Int {
  gravel.sum(site => in_gravel(summer, site)) + ore.sum(site => in_vein(summer, site))
}

fn expect_row(
  row: Str,
  title: Str,
  gravel: [SiteId],
  ore: [SiteId],
  spring: Summer,
  ended: Summer,
) {
  had = held(spring, gravel, ore)
  left = held(ended, gravel, ore)
  expect row.starts_with(title)
  expect row.words().list().last_items(6).join(" ")
    == "{weight(had)} {weight(had - left)} {weight(left)}"
}

test "each row of the ledger has what its vein or gravel held, lost and still holds" (seed: u32) {
  spring = Summer(seed)
  ended = after_a_season(spring)
  river = spring.field.river
  ranked = river.ids().sorted_by(site => -in_gravel(spring, site))
  listed = ranked[..6] + ranked[6..].filter(site => ended.you.claims.has(site))

  page = report(spring, ended)
  table_text = page.split_text("\n\n").first_where(block => block.starts_with("Site"))
    else panic("there's a ledger")
  lines = table_text.lines()
  expect lines[0].words().list().join(" ") == "Site In spring You took Still there"

  lodes = spring.field.veins.sorted_by(vein => -vein.shed.mg()).map(vein => vein.site)
  for at, site in lodes[..1] + lodes[1..].sorted_by(site => river.label(site)) {
    kind = if at == 0 { "mother lode" } else { "lesser vein" }
    title = "{river.label(site)}{notebook.claim_mark(ended.you, site)} {kind}"
    expect_row(lines[at + 1], title, [], [site], spring, ended)
  }

  rows = lines[lodes.size..]
  expect rows.size == listed.size + 3
  for at, site in listed {
    expect_row(rows[at + 1], river.label(site), [site], [], spring, ended)
  }

  others = ranked.filter(site => not listed.has(site))
  expect_row(rows[listed.size + 1], "Everywhere else", others, [], spring, ended)
  expect_row(rows[listed.size + 2], "The whole river", ranked, lodes, spring, ended)
}

test "the player takes home what left the river, and is measured against hindsight" (seed: u32) {
  spring = Summer(seed)
  ended = after_a_season(spring)
  knowing = hindsight(spring)
  river = spring.field.river
  ranked = river.ids().sorted_by(site => -in_gravel(spring, site))
  lode = spring.field.veins[0].site
  expect knowing.you.shafts == [lode] and knowing.you.troughs == ranked[..1]

  took = held(spring, ranked, ranked) - held(ended, ranked, ranked)
  best = held(spring, ranked, ranked) - held(knowing, ranked, ranked)
  plan = "a shaft at {river.label(lode)} and a trough at {river.label(ranked[0])}"
  page = report(spring, ended).replace("\n", " ")
  expect page.contains("You take home {weight(took)} of gold.")
  expect page.contains("{plan} would have yielded {weight(best)}.")
  expect page.contains("You got {took * 100 / best}% of that.")
}

// The plan in NOTES.md, worked out by arithmetic and not by playing it.
fn best_plan_mg(spring: Summer) -> Int {
  river = spring.field.river
  vein = spring.field.veins.max_by(vein => vein.shed.mg()) else panic("there are veins")
  gravel = river.ids().sorted_by(site => -in_gravel(spring, site))[0]
  steps = min(river.sites[vein.site].distance, river.sites[gravel].distance)
    + river.steps_between(vein.site, gravel)
  stakes = if gravel == vein.site { 1 } else { 2 }
  days = (150 - steps - stakes - 3 - 9 - 9) / 3

  picked = vein.left.coarse / 100
  var pays = daily_mg(vein.left.coarse - picked, 50, 10, days)
  patches = Patch.all.map(patch => spring.field.deposits[gravel].left_in(patch))
  washed = patches.flat_map(gold => [
    daily_mg(gold.coarse, 50, 8, days),
    daily_mg(gold.flakes, 10, 8, days),
    daily_mg(gold.specks, 2, 8, days),
  ])
  for day in 0..days { pays.push(washed.sum(size => size[day])) }

  // No day pays more than the one before it at the same work, so the best days can all be had.
  50 * picked + pays.sorted().last_items(days).sum()
}

fn daily_mg(grains: Int, grain_mg: Int, parts: Int, days: Int) -> List<Int> {
  var left = grains, pays = List<Int>()
  for _ in 0..days {
    pays.push(left / parts * grain_mg)
    left -= left / parts
  }

  pays
}

test "no other way to share the days between hindsight's two stops pays more" (seed: u32) {
  spring = Summer(seed)
  expect hindsight(spring).you.pouch_mg() == best_plan_mg(spring)
}

test "hindsight goes first to whichever is nearer the mouth, and stakes a shared site once" {
  (seed, claims) = each((0, "A5 G1"), (15, "A5 B4"), (7, "F4"))
  knowing = hindsight(Summer(u32(seed)))
  expect knowing.you.claims.map(site => knowing.field.river.label(site)).join(" ") == claims
}

test "hindsight's own summer, with the last meals spent on pans" {
  orders = "go a5, stake, build, dig 17, go g1, trench, stake, shaft, mine 23, trench, "
    + "shaft, mine, notes, pan, pan"
  told = play(0, orders).transcript()
  expect told.contains("""
    You mine for 23 days, and crush 380.9 g from the ore. Day by day: 41.8 g,
    37.6 g, 33.8 g, 30.4 g, 27.4 g, 24.7 g, 22.2 g, 20.0 g, 18.0 g, 16.2 g,
    14.5 g, 13.1 g, 11.8 g, 10.6 g, 9.5 g, 8.6 g, 7.7 g, 6.9 g, 6.3 g, 5.6 g,
    5.1 g, 4.5 g, 4.1 g.
    [Day 51 | at G1 | 2 meals | 1 stake | nails for 0 troughs | pouch 640.4 g]

    You've already cut a trench here.

    You already have a shaft here.

    Too few meals. You have food for 2 steps or pans, or 0 days of heavy work.
    """)

  expect told.contains("""
    Site               In spring  You took  Still there
    G1+ mother lode      422.4 g   385.1 g       37.3 g
    A8  lesser vein       96.0 g      0 mg       96.0 g
    C3  lesser vein      153.6 g      0 mg      153.6 g
    D4  lesser vein      166.4 g      0 mg      166.4 g
    A5# slow bend        285.3 g   255.3 g       30.0 g
    C3  bedrock ledge    137.4 g      0 mg      137.4 g
    A1  bedrock ledge     82.0 g      0 mg       82.0 g
    D4  gravel bar        79.6 g      0 mg       79.6 g
    A2  bedrock ledge     73.9 g      0 mg       73.9 g
    D1  slow bend         65.8 g      0 mg       65.8 g
    G1+ rapids            61.6 g    472 mg       61.2 g
    Everywhere else      323.3 g      0 mg      323.3 g
    The whole river    1,947.8 g   640.8 g    1,306.9 g

    You take home 640.8 g of gold.
    With this map in spring, a shaft at G1 and a trough at A5 would have yielded
    640.4 g. You got 100% of that.
    You read that river like a book. They'll name it after you.
    """)
}
