// What the player is told during the summer. It's given the river and what the player knows, and
// never the goldfield, so it can't give a secret away.
import unicode/wrapping
import ./gold { Gold, Texture }
import ./goldfield { Rock }
import ./river { Ground, River, SiteId }
import ./summer {
  Prospector, Refusal, Sample, Trench, Work, build_days, heavy_day_meals, packed_meals,
  packed_nail_bags, packed_stakes, shaft_days, trench_days,
}

const punctuation = ascii_set(".,")

// Holds a weight's number and its unit together while a paragraph is wrapped. It's never printed.
const no_break_space = "\u{a0}"

pub fn paragraph(text: Str) -> Text {
  var tied = ""
  for word in text.words() {
    is_unit = word.trim_chars(punctuation) is "g" | "mg"
    tied.add("{if is_unit { no_break_space } else { " " }}{word}")
  }

  rows = wrapping.at_spaces(tied, 78.0, words => F64(words.char_count()))
  rows.join("\n").replace(no_break_space, " ")
}

// Milligrams, or from one gram up, grams rounded down to a tenth.
pub fn weight(mg: Int) -> Text {
  if mg < 1000 { "{mg} mg" } else { "{(mg / 1000).with_commas()}.{mg % 1000 / 100} g" }
}

pub fn opening(seed: u32) -> Text {
  "COLOR IN THE PAN, river no. {seed}\n\n" + paragraph(
    """
      Somewhere in these hills are a few veins of gold, and floods have been
      carrying their grains downstream for ages. You have one summer to find where
      it lies. Your mule carries {packed_meals} meals, {packed_stakes} claim stakes and the nails for
      {packed_nail_bags} troughs. Every meal that you eat while looking is one you can't eat while digging.
      """.replace("\n", " ")
  )
}

pub fn help() -> Text {
  """
    go B2, up, down  walk the banks                      1 meal a step
    pan              sample the gravel                   1 meal
    trench           search this hillside for a vein     {trench_days * heavy_day_meals} meals
    stake            claim this site, so you may dig it  1 meal
    build            build a trough on your claim        {build_days * heavy_day_meals} meals
    shaft            sink a shaft on your claim's vein   {shaft_days * heavy_day_meals} meals
    dig, dig 5       work your claim for some days       {heavy_day_meals} meals a day
    mine, mine 5     work your shaft for some days       {heavy_day_meals} meals a day
    map, notes       open your field notebook            free
    look, help       look around, or read this again     free
    undo             take back a slip, as told below     free
    home             end the summer                      free

    Gold only travels downstream, so at a fork, try both branches. A rough pan
    means a vein within two steps. Ledges catch coarse gold, slow bends catch all
    kinds even far from a vein, and rapids hold the least. Gravel is uneven:
    pans try its head, middle and tail in turn, or you can choose, as in pan tail.
    A trough washes three times what you can by hand, but no gravel ever refills.

    Follow rough pans upstream, and cut a trench to be sure of a vein. A vein has
    gold of its own, the mother lode most of all. A shaft takes a trough's nails.
    A pan can show no color even at a vein, most often in rapids.

    Undo takes back your last piece of work, if it was a walk, a stake, a trough
    or a shaft. A pan, a trench, a dig or mining is final, as is all before it.
    """
}

pub fn status(river: River, you: Prospector) -> Text {
  parts = [
    "Day {you.half_days / 2 + 1}",
    "at {river.label(you.site)}",
    you.meals.with_noun("meal", "meals"),
    (packed_stakes - you.claims.size).with_noun("stake", "stakes"),
    "nails for {you.nail_bags_left().with_noun("trough", "troughs")}",
    "pouch {weight(you.pouch_mg())}",
  ]
  "[{parts.join(" | ")}]"
}

table scenery(ground: Ground) -> Str {
  :rapids => "White water scours a chute of bare boulders."
  :bar    => "The stream chatters past a long bar of gravel."
  :ledge  => "Water slides over a bedrock ledge, its cracks packed with grit."
  :bend   => "The current slows around a wide bend, and drops what it carries."
}

table recollection(rock: Rock) -> Str {
  :barren      => "Your trench found barren rock."
  :lesser_vein => "Your trench struck a lesser vein."
  :mother_lode => "Your trench struck the mother lode."
}

pub fn site_name(river: River, id: SiteId) -> Text {
  "{river.label(id)} ({river.sites[id].ground.title})"
}

pub fn surroundings(river: River, you: Prospector) -> Text {
  site = river.sites[you.site]
  var scene = "{site.label()}, on the {site.stream.title}. {scenery(site.ground)}"
  if you.claims.has(you.site) { scene.add(" This is your claim.") }
  if you.troughs.has(you.site) { scene.add(" Your trough stands ready.") }
  if you.trench_at(you.site) is some(trench) { scene.add(" {recollection(trench.rock)}") }
  if you.shafts.has(you.site) { scene.add(" Your shaft stands ready.") }

  upstream = match river.above(you.site).map(id => site_name(river, id)) {
    [] => "only a spring"
    names => names.join(", or the fork to ")
  }

  downstream = if site.below is some(id) { site_name(river, id) } else { "the sea" }
  "{paragraph(scene)}\n  Up:   {upstream}\n  Down: {downstream}"
}

// Tells of work that has just been done.
pub fn outcome(river: River, you: Prospector, work: Work) -> Text {
  match work {
    :walk(_) => surroundings(river, you)
    :pan(_) => panned(you.samples.last() else panic("a pan leaves a sample"))
    :stake =>
      "You drive a stake and carve your name on it. {river.label(you.site)} is yours to dig."
    :build => "After {build_days} days of sawing and hammering, water runs down your trough."
    :dig(days) => {
      tool = if you.troughs.has(you.site) { "through the trough" } else { "by hand" }
      yields = you.diggings.last_items(days).map(day => day.gold.mg())
      days_worked(yields, work: "dig", recover: "wash", how: tool)
    }
    :trench => trenched(river, you.trenches.last() else panic("a trench is recorded"))
    :shaft => "After {shaft_days} days of blasting and timbering, your shaft is down to the ore."
    :mine(days) => {
      yields = you.minings.last_items(days).map(day => day.gold.mg())
      days_worked(yields, work: "mine", recover: "crush", how: "from the ore")
    }
  }
}

table impression(texture: Texture) -> Str {
  :rough => "It's rough and jagged, with quartz still clinging. A vein is close."
  :worn  => "It's worn flat and smooth. This gold has tumbled some way."
  :fine  => "Much of it is fine as flour, the kind that travels far."
}

fn grains(gold: Gold) -> Text {
  var kinds = List<Text>()
  if gold.coarse > 0 {
    kinds.push(gold.coarse.with_noun("coarse grain", "coarse grains"))
  }

  if gold.flakes > 0 { kinds.push(gold.flakes.with_noun("flake", "flakes")) }
  if gold.specks > 0 { kinds.push(gold.specks.with_noun("speck", "specks")) }
  kinds.join(", ")
}

table glint(mg: Int) -> Str {
  0..=59    => "A trace of color"
  60..=299  => "Color"
  300..=799 => "Good color"
  else      => "A yellow crescent rims the pan"
}

fn panned(sample: Sample) -> Text {
  start = "You swirl gravel from the {sample.patch.name} down to black sand."
  texture = sample.texture else return "{start} No color."
  mg = sample.gold.mg()
  "{start}\n{paragraph("{glint(mg)}: {grains(sample.gold)}. In all, {mg} mg.")}\n{impression(texture)}"
}

// Tells of some days of digging or mining. `yields` is what each of them paid, in milligrams.
fn days_worked(yields: [Int], work: Str, recover: Str, how: Str) -> Text {
  days = yields.size.with_noun("day", "days")
  total = yields.sum()
  var text = "You {work} for {days}, and {recover} {weight(total)} {how}."
  if yields.size > 1 and total > 0 {
    text.add(" Day by day: {yields.map(mg => weight(mg)).join(", ")}.")
  }

  if yields.last() == 0 { text.add(" There's nothing to be had here that way.") }
  paragraph(text)
}

fn trenched(river: River, trench: Trench) -> Text {
  start = "You cut a trench across the hillside"
  vein = match trench.rock {
    :barren => return "{start}. Barren rock: there's no vein at {river.label(trench.site)}."
    :lesser_vein => "a lesser vein"
    :mother_lode => "the mother lode"
  }

  "{start}, and strike {vein}!\nYou pick {weight(trench.gold.mg())} out of the quartz."
}

pub fn refusal(reason: Refusal, you: Prospector) -> Text {
  match reason {
    :already_here => "You're already there."
    :already_staked => "This site is already your claim."
    :out_of_stakes => "You've driven all of your stakes."
    :not_staked => "You can only dig or build on a claim that you've staked."
    :already_built => "You already have a trough here."
    :no_nails_for_trough => "You have no nails left for another trough."
    :already_trenched => "You've already cut a trench here."
    :not_struck => "A shaft needs a vein that your trench has struck."
    :already_sunk => "You already have a shaft here."
    :no_nails_for_shaft => "You have no nails left for a shaft."
    :no_shaft => "You can only mine where you've sunk a shaft."
    :too_few_meals => {
      light = you.meals.with_noun("step or pan", "steps or pans")
      heavy = you.heavy_days_left().with_noun("day", "days")
      "Too few meals. You have food for {light}, or {heavy} of heavy work."
    }
  }
}

pub const nothing_to_undo = """
  There's nothing to undo. You can take back only your last piece of work, and
  never a pan, a trench, a dig or mining.
  """

test weight {
  0         => "0 mg"
  999       => "999 mg"
  1000      => "1.0 g"
  1_234_599 => "1,234.5 g"
}

test "a weight that doesn't fit goes to the next line whole" {
  mass = each("9.3 g", "9.3 g,", "918 mg.", "1,234.5 g.")
  filler = "x".repeat(77 - mass.size)
  expect paragraph("{filler} {mass}") == "{filler} {mass}"
  expect paragraph("{filler}x {mass}") == "{filler}x\n{mass}"
}

test "a word that only starts like a unit can start a line" {
  filler = "x".repeat(75)
  expect paragraph("{filler} 12 grains") == "{filler} 12\ngrains"
}
