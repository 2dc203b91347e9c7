// The reveal: the whole river, beside what the player took home.
import unicode
import ./chart { Marks }
import ./goldfield { Goldfield }
import ./narration { paragraph, weight }
import ./notebook
import ./river { SiteId }
import ./summer { Summer }

const richest_listed = 6

// `spring` is the same river before any work was done.
pub fn report(spring: Summer, ended: Summer) -> Text {
  [
    "AUTUMN\nThe water drops, and the river shows what the floods had left in it.",
    whole_river(ended),
    veins(ended.field),
    ledger(ended),
    reckoning(ended.you.pouch_mg(), hindsight(spring)),
  ].join("\n\n")
}

fn whole_river(ended: Summer) -> Text {
  field = ended.field
  drawing = chart.draw(field.river, site => {
    // This rounds up, so that only barren gravel is blank.
    grams = field.deposits[site].placed.mg().ceil_div(1000)
    amount = if grams == 0 { "" } else { "{grams}g" }
    Marks {
      pin: if field.veins.any(vein => vein.site == site) { '*' } else { none },
      caption: "{notebook.claim_mark(ended.you, site)}{amount}",
    }
  })

  "{drawing}\n\n{chart.legend}\n* vein   + claim   # trough   40g: the gold that lay there in spring"
}

fn veins(field: Goldfield) -> Text {
  labels = field.veins.map(vein => field.river.label(vein.site))
  "The mother lode was at {labels[0]}. Lesser veins: {labels[1..].sorted().join(", ")}."
}

fn richest_first(field: Goldfield) -> List<SiteId> {
  field.river.ids().sorted_by(site => -field.deposits[site].placed.mg())
}

// The richest sites and the player's claims get a row each.
fn ledger(ended: Summer) -> Text {
  field = ended.field
  var rows: List<List<Text>> = [["Site", "In spring", "You took", "Still there"]]
  var others = List<SiteId>()
  for rank, id in richest_first(field) {
    if rank < richest_listed or ended.you.claims.has(id) {
      site = field.river.sites[id]
      title = "{site.label()}{notebook.claim_mark(ended.you, id)} {site.ground.title}"
      rows.push(ledger_row(title, field, [id]))
    } else {
      others.push(id)
    }
  }

  rows.push(ledger_row("Everywhere else", field, others))
  rows.push(ledger_row("The whole river", field, field.river.ids()))
  unicode.format_table(rows, [:left, :right, :right, :right]).trim_end()
}

fn ledger_row(title: Str, field: Goldfield, sites: [SiteId]) -> List<Text> {
  [
    title,
    weight(sites.sum(site => field.deposits[site].placed.mg())),
    weight(sites.sum(site => field.deposits[site].recovered.mg())),
    weight(sites.sum(site => field.deposits[site].left().mg())),
  ]
}

// A summer spent by someone who knew the two richest sites, and how to share the days between them.
// Rivers differ a lot, so the player is measured against this. It isn't always the best possible.
fn hindsight(spring: Summer) -> Summer {
  sites =
    richest_first(spring.field)[..2].sorted_by(site => spring.field.river.sites[site].distance)
  var at_first = set_up_at(spring, sites[0]) catch _ { panic("there's food for one trough") }
  var best = at_first
  loop {
    // The search ends when another day here would leave too few meals to set up at the second site.
    {
      at_first.perform(:dig(1))
      var at_second = set_up_at(at_first, sites[1])
      while at_second.you.heavy_days_left() > 0 { at_second.perform(:dig(1)) }
      if at_second.you.pouch_mg() > best.you.pouch_mg() { best = at_second }
    } catch reason {
      if reason != :too_few_meals { panic("the plan needs only two stakes and two troughs") }
      return best
    }
  }
}

fn set_up_at(take summer: Summer, site: SiteId) -> Summer {
  if summer.you.site != site { summer.perform(:walk(site)) }
  summer.perform(:stake)
  summer.perform(:build)
  summer
}

table verdict(percent: Int) -> Str {
  0..=4   => "You go home with blisters and a story."
  5..=24  => "It will just about settle your bill at the store."
  25..=49 => "Honest wages for a hard summer."
  50..=74 => "A good season. You'll winter in comfort."
  75..=89 => "A real strike. They'll follow your mule next spring."
  else    => "You read that river like a book. They'll name it after you."
}

fn reckoning(pouch_mg: Int, knowing: Summer) -> Text {
  sites = knowing.you.troughs.map(site => knowing.field.river.label(site)).join(" and ")
  percent = pouch_mg * 100 / knowing.you.pouch_mg()
  comparison = "With this map in spring, troughs at {sites} would have washed "
    + "{weight(knowing.you.pouch_mg())}. You got {percent}% of that."
  "You take home {weight(pouch_mg)} of gold.\n{paragraph(comparison)}\n{verdict(percent)}"
}
