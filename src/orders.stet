// Reads a line that the player typed.
import ./deposit { Patch }
import ./river { River, SiteId }
import ./summer { Days }

pub type Order =
  | go(SiteId)
  | up
  | down
  | pan(Patch?)
  | stake
  | build
  | dig(Days)
  | trench
  | shaft
  | mine(Days)
  | look
  | map
  | notes
  | help
  | undo
  | home

pub table Mistake | advice: Str {
  unknown         | "That's no order I know. Type help for the list."
  bad_site        | "Go where? Name a site on the map, as in: go B2"
  bad_patch       | "Pan the head, the middle or the tail of the gravel, or just type pan."
  bad_dig_days    | "Dig for how many days? Give a number that a summer can hold, as in: dig 5"
  bad_mine_days   | "Mine for how many days? Give a number that a summer can hold, as in: mine 5"
}

pub fn read(line: Str, river: River) -> Order {
  lowered = line.lower_ascii()
  match lowered.words().list() {
    ["up" | "u"] | ["go", "up"] => :up
    ["down" | "d"] | ["go", "down"] => :down
    ["home" | "quit"] | ["go", "home"] => :home
    ["go", label] => :go(river.find(label) else fail Mistake.bad_site)
    ["go", ..] => fail Mistake.bad_site
    ["pan" | "p"] => :pan(none)
    ["pan" | "p", name] => :pan(Patch.from_name(name) else fail Mistake.bad_patch)
    ["stake" | "claim"] | ["stake", "claim"] => :stake
    ["build"] | ["build", "trough"] => :build
    ["dig"] => :dig(1)
    ["dig", number] => :dig(read_days(number) else fail Mistake.bad_dig_days)
    ["trench"] => :trench
    ["shaft"] | ["build", "shaft"] => :shaft
    ["mine"] => :mine(1)
    ["mine", number] => :mine(read_days(number) else fail Mistake.bad_mine_days)
    ["look" | "l"] => :look
    ["map" | "m"] => :map
    ["notes" | "notebook" | "n"] => :notes
    ["help" | "?"] => :help
    ["undo"] => :undo
    [label] => :go(river.find(label) else fail Mistake.unknown)
    else => fail Mistake.unknown
  }
}

fn read_days(number: Str) -> Days? { Days.of(try number.to_int()) }
