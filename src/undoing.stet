// The proofs that undo takes back just the last work, and leaves no trace. Nothing calls them.
part of game

// Gives any order, and then undo. If the order cost meals and wasn't a pan, a dig, a trench or
// mining, the game is as it was before, with nothing more to undo. If it was, undo changes nothing.
pub fn undo_takes_back_work(edit game: Game, order: Order) -> ProofOnly<Bool> {
  claim result

  spec before = game
  _ = game.obey(order)
  spec worked = game
  _ = game.obey(:undo)
  proof_only(
    if worked.summer.you.meals < before.summer.you.meals {
      if order is :pan(_) | :dig(_) | :trench | :mine(_) {
        game == worked
      } else {
        game == Game { ..before, undo_point: none }
      }
    }
  )
}

// Free orders, mistakes and refused work change nothing, so undo still reaches the work before
// them.
pub fn only_work_counts(edit game: Game, line: Str) -> ProofOnly<Bool> {
  claim result

  spec before = game
  is_undo = (orders.read(line, game.summer.field.river) == :undo) catch _ { false }
  _ = game.answer(line)
  proof_only(
    is_undo
      or game.summer.you.meals < before.summer.you.meals
      or game == Game { ..before, has_gone_home: game.has_gone_home }
  )
}

// Whether two games differ only in what undo would do.
spec fn Game.is_level_with(self, other: Game) -> Bool {
  @seed == other.seed and @summer == other.summer and @has_gone_home == other.has_gone_home
}

// A game with a slip taken back is level with the one that never had it. Any order but undo gets
// the same answer in both and keeps them level, and any work makes them the same game.
pub fn undo_leaves_no_trace(edit one: Game, edit other: Game, order: Order) -> ProofOnly<Bool> {
  proved require one.is_level_with(other) and order != :undo

  claim result

  meals = one.summer.you.meals
  is_same_answer = one.obey(order) == other.obey(order)
  proof_only(
    is_same_answer and one.is_level_with(other) and if one.summer.you.meals < meals { one == other }
  )
}

pub proof fn level_games_end_alike(one: Game, other: Game) {
  require one.is_level_with(other)

  claim one.is_over() == other.is_over()
  claim one.ending() == other.ending()
}
