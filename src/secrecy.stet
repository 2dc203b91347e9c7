// The proof that no answer gives away gold that the player's work hasn't found. Nothing calls it.
part of game

spec fn Game.you_after_undo(self) -> Prospector? { (try @undo_point).you }

// Whether two games agree on the lie of the land and all that the player has and knows. Their
// seeds, veins and gravel may differ in any way.
spec fn Game.seems_like(self, other: Game) -> Bool {
  @summer.field.river == other.summer.field.river
    and @summer.you == other.summer.you
    and @you_after_undo() == other.you_after_undo()
    and @has_gone_home == other.has_gone_home
}

// Whether two games agree on all that the player has done, whatever gold it turned up.
spec fn Game.has_worked_like(self, other: Game) -> Bool {
  you = @summer.you
  they = other.summer.you
  @has_gone_home == other.has_gone_home
    and you == Prospector {
      ..they,
      samples: you.samples,
      diggings: you.diggings,
      trenches: you.trenches,
      minings: you.minings,
    }
    and you.samples.size == they.samples.size
    and you.diggings.size == they.diggings.size
    and you.trenches.size == they.trenches.size
    and you.minings.size == they.minings.size
    and (every at, mining in you.minings { mining.site == they.minings[at].site })
    and (every at, trench in you.trenches { trench.site == they.trenches[at].site })
    and (every at, sample in you.samples {
      sample.site == they.samples[at].site and sample.patch == they.samples[at].patch
    })
    and every at, digging in you.diggings {
      digging.site == they.diggings[at].site and digging.washing == they.diggings[at].washing
    }
}

spec fn Game.has_found_like(self, other: Game) -> Bool {
  @summer.you.has_found_like(other.summer.you)
}

// Besides its answers, these are all that main asks of a game before autumn.
pub proof fn look_and_end_keep_secret(one: Game, other: Game) {
  require one.seems_like(other)

  claim one.look() == other.look()
  claim one.is_over() == other.is_over()
}

// Types any line into two games that seem alike. It does the same work in both, or is refused in
// both. Unless that work finds different gold or rock in them, it gets the same answer and
// leaves them alike, so the same goes for the next line.
pub fn answer_keeps_secret(edit one: Game, edit other: Game, line: Str) -> ProofOnly<Bool>
    fails nothing {
  proved require one.seems_like(other)

  claim result

  is_same_answer = one.answer(line) == other.answer(line)
  prove if one.has_found_like(other) { one.seems_like(other) }
  proof_only(
    one.has_worked_like(other)
      and if one.has_found_like(other) { is_same_answer and one.seems_like(other) }
  )
}
