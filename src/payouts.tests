// What the player is told that a pan, a dig, a trench or mining has paid, against what really left
// the gravel and the veins.
import random
import ./autumn
import ./deposit { Deposit, Patch }
import ./game { Game, summer_of }
import ./gold { Gold, Texture }
import ./helpers { left_mg, likely_line, number_before, play }
import ./narration { weight }
import ./summer { Summer }

fn starts_with_unit(line: Str) -> Bool {
  line.words().first() is some("g" | "g," | "g." | "mg" | "mg," | "mg.")
}

test "a long dig's weights are never split from their units" {
  expect play(7, "a4, stake, dig 45").last_answer().lines().all(line => not starts_with_unit(line))
}

fn check_pan(answer: Str, patch: Patch, before: Deposit, after: Deposit) {
  gone = before.left_in(patch).minus(after.left_in(patch))
  expect answer.contains("from the {patch.name} ")
  expect answer.contains("No color") == gone.is_empty()
  expect number_before("mg.", answer) == gone.mg()
  expect gone == Gold {
    coarse: number_before("coarse", answer),
    flakes: number_before("flake", answer),
    specks: number_before("speck", answer),
  }
}

// Digs the same days again one at a time, and weighs the gravel after each.
fn check_dig(answer: Str, days: Int, before: Summer, after: Summer) {
  site = before.you.site
  var again = copy before, daily = List<Text>()
  for _ in 0..days {
    had = again.field.deposits[site].left().mg()
    again.perform(:dig(1))
    daily.push(weight(had - again.field.deposits[site].left().mg()))
  }

  expect again == after

  gone = left_mg(before) - left_mg(after)
  tool = if before.you.troughs.has(site) { "through the trough" } else { "by hand" }
  told = answer.replace("\n", " ")
  expect number_before("day", told) == days
  expect told.contains("and wash {weight(gone)} {tool}.")
  expect told.contains("Day by day: {daily.join(", ")}.") == (days > 1 and gone > 0)
  expect told.contains("nothing to be had") == (daily[days - 1] == "0 mg")
}

fn check_trench(answer: Str, before: Summer, after: Summer) {
  expect after.field.deposits == before.field.deposits
  gone = left_mg(before) - left_mg(after)
  expect answer.contains("Barren rock") == (gone == 0)
  expect answer.contains("You pick {weight(gone)} out of the quartz.") == (gone > 0)
  for at, vein in before.field.veins {
    taken = vein.left.minus(after.field.veins[at].left)
    expect taken
      == Gold { coarse: if vein.site == before.you.site { vein.left.coarse / 100 } else { 0 } }
  }
}

fn check_mine(answer: Str, days: Int, before: Summer, after: Summer) {
  expect after.field.deposits == before.field.deposits
  var daily = List<Text>()
  for at, vein in before.field.veins {
    var grains = vein.left.coarse
    for _ in 0..if vein.site == before.you.site { days } else { 0 } {
      daily.push(weight(grains / 10 * 50))
      grains -= grains / 10
    }

    expect after.field.veins[at].left == Gold { coarse: grains }
  }

  told = answer.replace("\n", " ")
  expect number_before("day", told) == days and daily.size == days
  expect told.contains("and crush {weight(left_mg(before) - left_mg(after))} from the ore.")
  expect told.contains("Day by day: {daily.join(", ")}.") == (days > 1)
}

test "all summer, the player is told just what left the gravel and the veins" (
  seed: u32,
  whim: u32,
) {
  var game = Game(seed), rng = random.new(whim)
  spring = copy summer_of(game)
  while not game.is_over() {
    before = copy summer_of(game)
    line = likely_line(summer_of(game), edit rng)
    answer = game.answer(line)
    expect not answer.lines().any(starts_with_unit)
    after = summer_of(game)
    if after == before { continue }

    expect after.field.veins == before.field.veins or line == "trench" or line.starts_with("mine")
    site = before.you.site
    match line.words().list() {
      ["pan", name] => {
        patch = Patch.from_name(name) else panic("the line names a patch")
        check_pan(answer, patch, before.field.deposits[site], after.field.deposits[site])
        texture = after.you.samples[before.you.samples.size].texture
        for each in Texture.all { expect answer.contains(" {each.name} ") == (texture == each) }
      }
      ["dig", days] =>
        check_dig(answer, days.to_int() else panic("the line has days"), before, after)
      ["trench"] => check_trench(answer, before, after)
      ["mine", days] =>
        check_mine(answer, days.to_int() else panic("the line has days"), before, after)
      else => {}
    }

    if not game.is_over() {
      expect answer.ends_with("| pouch {weight(left_mg(spring) - left_mg(after))}]")
    }
  }

  expect game.ending().starts_with(autumn.report(spring, summer_of(game)))
  expect not game.ending().lines().any(starts_with_unit)
}
