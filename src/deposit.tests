// The share of one site's gravel that each washing takes.
import random

fn deposit_of(placed: Gold, seed: u32) -> Deposit {
  var rng = random.new(seed)
  Deposit.lay(placed, edit rng)
}

test "each tool takes its share" {
  fresh = Deposit {
    placed: Gold { coarse: 200, flakes: 400, specks: 800 },
    recovered: Gold {},
    patches: [Gold { coarse: 200 }, Gold { flakes: 400 }, Gold { specks: 800 }],
  }

  expect fresh.yield_of(:pan(:head)) == Gold { coarse: 2 }
  expect fresh.yield_of(:pan(:middle)) == Gold { flakes: 4 }
  expect fresh.yield_of(:pan(:tail)) == Gold { specks: 8 }
  expect fresh.yield_of(:by_hand) == Gold { coarse: 8, flakes: 16, specks: 32 }
  expect fresh.yield_of(:trough) == Gold { coarse: 25, flakes: 50, specks: 100 }
}

test "what's washed out and what's left make up the deposit" (
  coarse: u16,
  flakes: u16,
  specks: u16,
  seed: u32,
  washings: List<Washing>,
) {
  placed = Gold { coarse, flakes, specks }
  var deposit = deposit_of(placed, seed), pouch = Gold {}
  for washing in washings {
    pouch = pouch.plus(deposit.wash(washing))
    expect pouch == deposit.recovered and pouch.plus(deposit.left()) == placed
  }
}

test "a trough pays less every day, and in the end nothing" (seed: u32) {
  var deposit = deposit_of(Gold { coarse: 3000, flakes: 9000, specks: 20_000 }, seed)
  var days = List<Int>()
  for _ in 0..100 { days.push(deposit.wash(:trough).mg()) }
  for day in 1..30 { expect days[day] < days[day - 1] }
  expect days.last() == 0
}
