// What the other test files share. There are no tests here.
import random { Rng }
import ./chart { Marks }
import ./deposit { Patch }
import ./game { Game }
import ./river { River, SiteId }
import ./summer { Prospector, Summer }

// A game, and its answer to each order so far.
pub data Played { game: Game, answers: List<Text> }

// Starts a game on a river, and types a list of orders such as "go f4, dig 2".
pub fn play(seed: u32, orders: Str) -> Played {
  var game = Game(seed), answers = List<Text>()
  for line in orders.split_text(", ") { answers.push(game.answer(line)) }
  Played { game, answers }
}

pub fn Played.last_answer(self) -> Text { @answers[@answers.size - 1] }

// All the answers and then autumn, with blank lines between them, as main prints them.
pub fn Played.transcript(self) -> Text { "{@answers.join("\n\n")}\n\n{@game.ending()}" }

// Generated orders seldom stake before they dig, find a vein or last a summer. These mostly do.
pub fn likely_line(summer: Summer, edit rng: Rng) -> Text {
  river = summer.field.river
  veins = summer.field.veins
  if veins.any(vein => vein.site == summer.you.site) and rng.below(3) > 0 {
    return ["trench", "stake", "shaft", "mine {rng.between(1, 4)}"][rng.below(4)]
  }

  match rng.below(13) {
    0 => river.label(rng.below(river.sites.size))
    1 => ["up", "down"][rng.below(2)]
    2 => "stake"
    3 => "build"
    4 | 5 => "dig {rng.between(1, 8)}"
    6 => "trench"
    7 => ["shaft", "mine 1"][rng.below(2)]
    8 => river.label(veins[rng.below(veins.size)].site)
    else => "pan {Patch.all[rng.below(3)].name}"
  }
}

pub fn river_of(seed: u32) -> River {
  var rng = random.new(seed)
  River.generate(edit rng)
}

// The gold that's still in the gravel and the veins.
pub fn left_mg(summer: Summer) -> Int {
  summer.field.deposits.sum(deposit => deposit.left().mg())
    + summer.field.veins.sum(vein => vein.left.mg())
}

// Reads a printed map as a player would: the pin before a site's label, and the caption under it.
pub fn marks_at(label: Str, page: Str) -> Marks {
  lines = page.lines()
  row = lines.find_where(line => line.contains(label)) else panic("every site is drawn")
  column = lines[row].cut_text(label).0.char_count() - 2
  pin = lines[row].char_list()[column]
  under = lines[row + 1].char_list()
  caption = List.filled_by(6, at => "{under.get(column + at) else ' '}").join("")
  Marks { pin: if pin == '─' { none } else { pin }, caption }
}

// The site that's the shortest walk from the player. Of two, it's the one with the higher id.
pub fn nearest(sites: [SiteId], river: River, you: Prospector) -> SiteId? {
  sites.min_by(site => (river.steps_between(you.site, site), -site))
}

// Walks to a site, unless the player is already there.
pub fn walk_to(edit summer: Summer, site: SiteId) {
  summer.perform(:walk(site)) catch :already_here {}
}

// The average score on the rivers that are numbered below `rivers`, rounded down.
pub fn average_over<E>(rivers: Int, score: fn(u32) -> Int fails E) -> Int {
  var total = 0
  for seed in 0..rivers { total += score(u32(seed)) }
  total / rivers
}

// The number that's printed before a word, or 0 if the word isn't there.
pub fn number_before(word: Str, answer: Str) -> Int {
  words = answer.words().list()
  at = words.find_where(each => each.starts_with(word)) else return 0
  words[at - 1].replace(",", "").to_int() else panic("a number comes first")
}
