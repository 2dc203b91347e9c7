import random
import ./summer { Digging, Sample }

fn some_river() -> River {
  var rng = random.new(7)
  River.generate(edit rng)
}

fn seasoned() -> Prospector {
  Prospector {
    site: 1,
    claims: [1, 2],
    troughs: [2],
    samples: [
      Sample { site: 2, patch: :head, gold: Gold { coarse: 4 } },
      Sample { site: 0, patch: :tail, gold: Gold {} },
      Sample { site: 2, patch: :middle, gold: Gold { flakes: 1 } },
      Sample { site: 2, patch: :head, gold: Gold { coarse: 3 } },
    ],
    diggings: [
      Digging { site: 2, gold: Gold { coarse: 30 } },
      Digging { site: 2, gold: Gold { coarse: 20 } },
    ],
  }
}

test "the map shows the player, the claims and the average pan, each at its own site" {
  page = map(some_river(), seasoned())
  lines = page.lines()
  stem = lines.find_where(line => line.ends_with("Antler")) else panic("the main stem is drawn")
  expect lines[stem].starts_with("──[A1]──@ A2 ─┴─(A3)─")
  expect lines[stem + 1].starts_with("   0    +      #120r ")
}

test "the notes list each site that was worked, in the river's order" {
  expect notes(some_river(), Prospector {}).contains("empty")
  expect notes(some_river(), seasoned()) == """
    The latest pan from each patch:
    Site  Ground         Head          Middle      Tail      Dug
    A1    bedrock ledge  -             -           no color  -
    A2+   gravel bar     -             -           -         -
    A3#   slow bend      150 mg rough  10 mg worn  -         2.5 g
    """
}
