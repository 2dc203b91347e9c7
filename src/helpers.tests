// What the other test files share. There are no tests here.
import ./game { Game }

// A game, and its answer to each order so far.
pub data Played { game: Game, answers: List<Text> }

// Starts a game on a river, and types a list of orders such as "go f4, dig 2".
pub fn play(seed: u32, orders: Str) -> Played {
  var game = Game(seed), answers = List<Text>()
  for line in orders.split_text(", ") { answers.push(game.answer(line)) }
  Played { game, answers }
}

pub fn Played.last_answer(self) -> Text { @answers[@answers.size - 1] }

// All the answers and then autumn, with a blank line after each, as main prints them.
pub fn Played.transcript(self) -> Text { "{@answers.join("\n\n")}\n\n{@game.ending()}" }
