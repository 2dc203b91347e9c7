// The lie of the land: a river, its creeks and their gulches, as a tree of sites. It knows nothing
// of gold, so all of it may be shown to the player.
import random { Rng }

// A position in `River.sites`.
pub type SiteId = Size

pub const mouth: SiteId = 0

// No site is further than this from the mouth, so that the map fits in 80 columns.
pub const max_distance = 9

const main_stem_sites = 9
const creek_count = 5
const gulch_count = 2

pub table Stream | letter: Str | title: Str {
  antler         | "A"         | "Antler"
  bear           | "B"         | "Bear"
  crow           | "C"         | "Crow"
  dipper         | "D"         | "Dipper"
  elk            | "E"         | "Elk"
  fox            | "F"         | "Fox"
  grouse         | "G"         | "Grouse"
  heron          | "H"         | "Heron"
}

pub table Ground | title: Str {
  rapids         | "rapids"
  bar            | "gravel bar"
  ledge          | "bedrock ledge"
  bend           | "slow bend"
}

pub data Site {
  stream: Stream,
  number: Int,  // Counts from 1, at the foot of the stream.
  ground: Ground,
  below: SiteId?,  // Where its water goes next. Only the mouth has none.
  distance: Int,   // Steps from the mouth.
}

pub fn Site.label(self) -> Text { "{@stream.letter}{@number}" }

pub type River { pub readonly sites: List<Site> }
  // Water never runs in a circle, and it only leaves the river at the mouth.
  claim every id, site in @sites {
    if site.below is some(below) { below < id } else { id == mouth }
  }

pub fn River.generate(edit rng: Rng) -> River {
  var river = River { sites: [] }
  river.add_stream(none, main_stem_sites, edit rng)

  forks = rng.sample([1, 2, 3, 4, 5, 6], creek_count).sorted()
  forks_with_gulch = rng.sample(forks, gulch_count)
  for fork in forks {
    foot = river.sites.size
    river.add_branch(fork, 3, 5, edit rng)
    if forks_with_gulch.has(fork) {
      has_room = river.sites[foot].distance + 3 <= max_distance
      river.add_branch(if has_room { foot + rng.below(2) } else { foot }, 2, 3, edit rng)
    }
  }

  river
}

fn River.add_branch(edit self, fork: SiteId, shortest: Int, longest: Int, edit rng: Rng) {
  room = max_distance - @sites[fork].distance
  length = rng.between(shortest, min(longest, room))
  @add_stream(fork, length, edit rng)
}

// Grounds are dealt from this deck, so that no stream is all of one kind.
const ground_deck: List<Ground> = [:rapids, :rapids, :bar, :bar, :bar, :ledge, :ledge, :bend, :bend]

fn River.add_stream(edit self, fork: SiteId?, length: Size, edit rng: Rng) {
  require if fork is some(id) { id < @sites.size } else { @sites.is_empty() }

  stream = Stream.all[@sites.count(site => site.number == 1)]
  var below = fork
  for index, ground in rng.sample(ground_deck, length) {
    distance = if below is some(id) { @sites[id].distance + 1 } else { 0 }
    @sites.push(Site { stream, number: index + 1, ground, below, distance })
    below = @sites.size - 1
  }
}

pub fn River.ids(self) -> List<SiteId> { List.filled_by(@sites.size, id => id) }

pub fn River.label(self, id: SiteId) -> Text { @sites[id].label() }

// Finds a site by its label, in either case.
pub fn River.find(self, label: Str) -> SiteId? {
  @sites.find_where(site => site.label().equals_no_case_ascii(label))
}

// The sites whose water comes straight to this one. There are two at a fork.
pub fn River.above(self, id: SiteId) -> List<SiteId> {
  @ids().filter(other => @sites[other].below == id)
}

// Whether `to` is `from` itself, or downstream from it.
pub spec fn River.flows(self, from: Int, to: Int) -> Bool {
  decreases max(from, 0)

  claim if result { to <= from }
  claim if 0 <= from < @sites.size and to == mouth { result }

  if from == to { return true }
  site = @sites.get(from) else return false
  site.below is some(below) and below < from and @flows(below, to)
}

// Whether `to` is `from` itself, or at most `steps` downstream from it.
pub spec fn River.flows_within(self, from: Int, to: Int, steps: Int) -> Bool {
  decreases max(steps, 0)

  if from == to { return true }
  site = @sites.get(from) else return false
  steps > 0 and site.below is some(below) and @flows_within(below, to, steps - 1)
}

pub fn River.reaches(self, from: SiteId, to: SiteId, steps: Size) -> Bool {
  claim result == @flows_within(from, to, steps)

  if from == to { return true }
  steps > 0 and @sites[from].below is some(below) and @reaches(below, to, steps - 1)
}

// The sites that water passes from this one to the mouth, including both.
pub fn River.course(self, from: SiteId) -> List<SiteId> {
  claim every id in result { @flows(from, id) }

  below = @sites[from].below else return [from]
  var course = @course(below)
  course.insert(0, from)
  course
}

// How many steps it is down to the mouth.
spec fn River.height(self, id: Int) -> Int {
  decreases max(id, 0)

  site = @sites.get(id) else return 0
  if site.below is some(below) and below < id { 1 + @height(below) } else { 0 }
}

// A walk goes down to where the two sites' waters meet, and then up from there.
pub spec fn River.walk_length(self, from: Int, to: Int) -> Int {
  decreases max(from, 0)

  if @flows(to, from) { return @height(to) - @height(from) }
  site = @sites.get(from) else return 0
  if site.below is some(below) and below < from { 1 + @walk_length(below, to) } else { 0 }
}

// A walk to a site with a higher id ends with a step up.
proof fn last_step_is_up(river: River, from: Size, to: Size, below_to: Size) {
  require from < to < river.sites.size and river.sites[to].below == below_to
  decreases from

  claim river.walk_length(from, to) == river.walk_length(from, below_to) + 1

  if river.sites[from].below is some(below) { last_step_is_up(river, below, to, below_to) }
}

// How many steps it is from one site to another, along the banks.
pub fn River.steps_between(self, from: SiteId, to: SiteId) -> Size {
  claim (result == 0) == (from == to)
  claim from == to or max(from, to) < @sites.size
  claim result == @walk_length(from, to) and result == @walk_length(to, from)

  if from == to { return 0 }

  // The site with the higher id can't be downstream from the other, so the way leads down from it.
  below = @sites[max(from, to)].below else panic("only the mouth has nothing below it")
  proof last_step_is_up(self, min(from, to), max(from, to), below)
  1 + @steps_between(below, min(from, to))
}
