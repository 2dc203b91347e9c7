// The proof that the notebook is drawn from all of the player's own work, and that opening it
// changes nothing. Nothing calls it.
part of game

// The same claims on `obey` would make the secrecy proof much slower.
pub fn notebook_shows_own_work(edit game: Game) -> ProofOnly<Bool> {
  claim result
  claim game == old game

  map = notebook.map(game.summer.field.river, game.summer.you)
  notes = notebook.notes(game.summer.field.river, game.summer.you)
  shows_both = game.obey(:map).starts_with(map) and game.obey(:notes) == notes
  proof_only(shows_both)
}
