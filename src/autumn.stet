// The reveal: the whole river, beside what the player took home.
import unicode
import ./chart { Marks }
import ./deposit { Deposit }
import ./goldfield { Goldfield }
import ./narration { paragraph, weight }
import ./notebook
import ./river { SiteId }
import ./summer { Summer, Work }
import ./vein { Vein }

const richest_listed = 6

// `spring` is the same river before any work was done.
pub fn report(spring: Summer, ended: Summer) -> Text {
  [
    "AUTUMN\nThe water drops, and the river shows what the floods had left in it.",
    whole_river(ended),
    veins(ended.field),
    ledger(ended),
    reckoning(ended.you.pouch_mg(), hindsight(spring)),
  ].join("\n\n")
}

fn whole_river(ended: Summer) -> Text {
  field = ended.field
  drawing = chart.draw(field.river, site => {
    // This rounds up, so that only barren gravel is blank.
    grams = field.deposits[site].placed.mg().ceil_div(1000)
    amount = if grams == 0 { "" } else { "{grams}g" }
    Marks {
      pin: if field.rock_at(site) == :barren { none } else { '*' },
      caption: "{notebook.claim_mark(ended.you, site)}{amount}",
    }
  })

  "{drawing}\n\n{chart.legend}\n* vein   + claim   # trough   40g: the gold in its gravel in spring"
}

fn veins(field: Goldfield) -> Text {
  labels = mother_lode_first(field).map(vein => field.river.label(vein.site))
  "The mother lode was at {labels[0]}. Lesser veins: {labels[1..].join(", ")}."
}

// The lesser veins follow by label.
fn mother_lode_first(field: Goldfield) -> List<Vein> {
  var listed = field.veins
  listed[1..].sort_by(vein => field.river.label(vein.site))
  listed
}

fn richest_first(field: Goldfield) -> List<SiteId> {
  field.river.ids().sorted_by(site => -field.deposits[site].placed.mg())
}

// The veins get a row each, and then so does the gravel at the richest sites and the player's
// claims.
fn ledger(ended: Summer) -> Text {
  field = ended.field
  var rows: List<List<Text>> = [["Site", "In spring", "You took", "Still there"]]
  for vein in mother_lode_first(field) {
    title = row_title(ended, vein.site, field.rock_at(vein.site).title)
    rows.push(ledger_row(title, [vein], []))
  }

  var others = List<Deposit>()
  for rank, id in richest_first(field) {
    if rank < richest_listed or ended.you.claims.has(id) {
      title = row_title(ended, id, field.river.sites[id].ground.title)
      rows.push(ledger_row(title, [], [field.deposits[id]]))
    } else {
      others.push(field.deposits[id])
    }
  }

  rows.push(ledger_row("Everywhere else", [], others))
  rows.push(ledger_row("The whole river", field.veins, field.deposits))
  unicode.format_table(rows, [:left, :right, :right, :right]).trim_end()
}

fn row_title(ended: Summer, site: SiteId, kind: Str) -> Text {
  "{ended.field.river.label(site)}{notebook.claim_mark(ended.you, site)} {kind}"
}

fn ledger_row(title: Str, ore: [Vein], gravel: [Deposit]) -> List<Text> {
  [
    title,
    weight(ore.sum(vein => vein.store.mg()) + gravel.sum(deposit => deposit.placed.mg())),
    weight(ore.sum(vein => vein.recovered.mg()) + gravel.sum(deposit => deposit.recovered.mg())),
    weight(ore.sum(vein => vein.left.mg()) + gravel.sum(deposit => deposit.left().mg())),
  ]
}

// A site to claim, the work that makes it ready, and then a day's work there.
data Stop { site: SiteId, setup: List<Work>, day: Work }

// A summer spent by someone who knew the mother lode and the richest gravel, and how to share the
// days between them. Rivers differ a lot, so the player is measured against this. It isn't always
// the best possible.
fn hindsight(spring: Summer) -> Summer {
  field = spring.field
  lode = Stop { site: field.veins[0].site, setup: [:trench, :shaft], day: :mine(1) }
  gravel = Stop { site: richest_first(field)[0], setup: [:build], day: :dig(1) }
  stops = [lode, gravel].sorted_by(stop => field.river.sites[stop.site].distance)
  var at_first = set_up_at(spring, stops[0]) catch _ { panic("there's food for one stop") }
  var best = at_first
  loop {
    // The search ends when the days here leave too few meals to set up at the second stop.
    {
      var at_second = set_up_at(at_first, stops[1])
      while at_second.you.heavy_days_left() > 0 { at_second.perform(stops[1].day) }
      if at_second.you.pouch_mg() > best.you.pouch_mg() { best = at_second }
      at_first.perform(stops[0].day)
    } catch reason {
      if reason != :too_few_meals { panic("the plan needs only two stakes and two buildings") }
      return best
    }
  }
}

fn set_up_at(take summer: Summer, stop: Stop) -> Summer {
  if summer.you.site != stop.site { summer.perform(:walk(stop.site)) }
  if not summer.you.claims.has(stop.site) { summer.perform(:stake) }
  for work in stop.setup { summer.perform(work) }
  summer
}

table verdict(percent: Int) -> Str {
  0..=4   => "You go home with blisters and a story."
  5..=24  => "It will just about settle your bill at the store."
  25..=49 => "Honest wages for a hard summer."
  50..=74 => "A good season. You'll winter in comfort."
  75..=89 => "A real strike. They'll follow your mule next spring."
  else    => "You read that river like a book. They'll name it after you."
}

fn reckoning(pouch_mg: Int, knowing: Summer) -> Text {
  shaft = knowing.field.river.label(knowing.you.shafts[0])
  trough = knowing.field.river.label(knowing.you.troughs[0])
  percent = pouch_mg * 100 / knowing.you.pouch_mg()
  comparison = "With this map in spring, a shaft at {shaft} and a trough at {trough} would have "
    + "yielded {weight(knowing.you.pouch_mg())}. You got {percent}% of that."
  "You take home {weight(pouch_mg)} of gold.\n{paragraph(comparison)}\n{verdict(percent)}"
}
