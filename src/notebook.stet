// The field notebook: a map of the player's samples and trenches, and lists of them. Like the
// narration, it's never given the goldfield.
import unicode
import ./chart { Marks }
import ./deposit { Patch }
import ./gold { Gold, Texture }
import ./narration { weight }
import ./river { River, SiteId }
import ./summer { Prospector, Sample }

pub fn map(river: River, you: Prospector) -> Text {
  drawing = chart.draw(river, site => Marks {
    pin: pin(you, site),
    caption: "{claim_mark(you, site)}{reading(you, site)}",
  })

  key = "@ you   + claim   # trough   120r: 120 mg a pan, r rough, w worn, f fine"
  "{drawing}\n\n{chart.legend}\n{key}\n* a vein that you struck   x barren rock"
}

fn pin(you: Prospector, site: SiteId) -> Char? {
  if site == you.site { return '@' }
  trench = try you.trench_at(site)
  if trench.rock == :barren { 'x' } else { '*' }
}

pub fn claim_mark(you: Prospector, site: SiteId) -> Char {
  if you.troughs.has(site) { '#' } else if you.claims.has(site) { '+' } else { ' ' }
}

// The average pan at a site, with the initial of its texture.
fn reading(you: Prospector, site: SiteId) -> Text {
  // The initial is r exactly when a pan at this site was rough, and never one that no pan here had.
  claim result.ends_with("r") == has_found(you, site, :rough)
  claim if result.ends_with("w") { has_found(you, site, :worn) }
  claim if result.ends_with("f") { has_found(you, site, :fine) }

  samples = you.samples_at(site)
  if samples.is_empty() { return "" }

  texture = overall_texture(samples) else return " 0"
  "{samples.sum(sample => sample.gold.mg()).ceil_div(samples.size)}{texture.name[..1]}"
}

spec fn has_found(you: Prospector, site: Int, texture: Texture) -> Bool {
  any sample in you.samples { sample.site == site and sample.texture == texture }
}

// The look that the map gives a site with these pans.
fn overall_texture(samples: [Sample]) -> Texture? {
  // A rough pan is never lost among the others.
  claim if any sample in samples { sample.texture == :rough } { result == :rough }

  // The look is one that a pan had, and there's none only if every pan was blank.
  claim result is none or any sample in samples { sample.texture == result }
  claim if result is none {
    every sample in samples { sample.texture is none }
  }

  if samples.any(sample => sample.texture == :rough) { return :rough }

  var total = Gold {}
  for sample in samples { total = total.plus(sample.gold) }
  total.texture(may_be_rough: false)
}

pub fn notes(river: River, you: Prospector) -> Text {
  var tables = List<Text>()
  if pan_table(river, you) is some(pans) { tables.push(pans) }
  if trench_table(river, you) is some(trenches) { tables.push(trenches) }
  if tables.is_empty() { return "Your notebook is empty. Pan some gravel first." }
  tables.join("\n\n")
}

// The first row names the columns. A table with no other rows is left out.
fn titled_table(title: Str, rows: [List<Text>]) -> Text? {
  if rows.size == 1 { return none }
  "{title}\n{unicode.format_table(rows, []).trim_end()}"
}

fn pan_table(river: River, you: Prospector) -> Text? {
  var rows: List<List<Text>> = [["Site", "Ground", "Head", "Middle", "Tail", "Dug"]]
  for id, site in river.sites {
    if you.samples_at(id).is_empty() and not you.claims.has(id) { continue }
    var row: List<Text> = ["{site.label()}{claim_mark(you, id)}", site.ground.title]
    for patch in Patch.all { row.push(latest_pan(you, id, patch)) }
    row.push(total_pay(you.diggings.filter(day => day.site == id).map(day => day.gold)))
    rows.push(row)
  }

  titled_table("The latest pan from each patch:", rows)
}

fn latest_pan(you: Prospector, site: SiteId, patch: Patch) -> Text {
  samples = you.samples_at(site)
  sample = samples.last_where(each => each.patch == patch) else return "-"
  texture = sample.texture else return "no color"
  "{sample.gold.mg()} mg {texture.name}"
}

fn trench_table(river: River, you: Prospector) -> Text? {
  var rows: List<List<Text>> = [["Site", "Found", "Picked", "Mined"]]
  for id, site in river.sites {
    trench = you.trench_at(id) else continue
    picked = if trench.rock == :barren { "-" } else { weight(trench.gold.mg()) }
    mined = total_pay(you.minings.filter(day => day.site == id).map(day => day.gold))
    rows.push(["{site.label()}{claim_mark(you, id)}", trench.rock.title, picked, mined])
  }

  titled_table("Your trenches:", rows)
}

// What some days of digging or mining paid in all, or a dash if there were none.
fn total_pay(days: [Gold]) -> Text {
  if days.is_empty() { "-" } else { weight(days.sum(gold => gold.mg())) }
}
