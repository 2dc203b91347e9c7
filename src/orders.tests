// Reading a line. That every spelling of an order does the same is in game.tests.
import ./helpers { river_of }

fn order(line: Str) -> Order { read(line, river_of(7)) }

test order {
  "go a3"       => :go(2)
  "  GO \t A3 " => :go(2)
  "A1"          => :go(0)
  "go up"       => :up
  "d"           => :down
  "pan"         => :pan(none)
  "pan Tail"    => :pan(:tail)
  "stake claim" => :stake
  "build"       => :build
  "dig"         => :dig(1)
  "dig 12"      => :dig(12)
  "Trench"      => :trench
  "shaft"       => :shaft
  "build shaft" => :shaft
  "mine"        => :mine(1)
  "mine 12"     => :mine(12)
  "Undo"        => :undo
  "go home"     => :home
}

test "a mistake gets advice about that order" {
  expect order(each("dance", "Z9", "stake A2", "dig 1 2", "mine 2 days", "undo 2")) fails :unknown
  expect order(each("go", "go Z9", "go A0", "go A1 A2")) fails :bad_site
  expect order("pan 3") fails :bad_patch
  expect order(each("dig 0", "dig -1", "dig 1.5", "dig 99999999999999999999")) fails :bad_dig_days
  expect order(
    each("mine 0", "mine -1", "mine lots", "mine 99999999999999999999")
  ) fails :bad_mine_days
}
