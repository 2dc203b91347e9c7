# Reviews

## 2027-01-08, at 2864fdc: no bug found

What I tried, all on the built program:
- Random summers on 5,200 rivers, with 35,000 undos, against a separate model of the rules. I compared
  prices, the status line, pans' looks, trenches, the map's lines and marks, the ledger's sums and the
  width of each line. Each autumn matched a replay that left out the slips and the free orders.
- Autumn's yardstick on 520 of those rivers, by playing each way to share its days. The best matched.
- Starting and ending 50,000 more rivers. None crashed or was wider than 80 columns.
- Days of 0, -1, +1, 1.5 and 2^63, tabs, CR LF, NUL, broken UTF-8, a last line with no newline, a line
  of 30 MB, and 300,000 lines of walks, maps and undos (2.4 s).
- Bad seeds, unreadable input, a full disk for the output, Ctrl-C and Ctrl-D at a terminal, and the
  program piped into itself.

### For the owner to decide
NOTES.md gives each of these as a rule, so I don't count them as bugs. Each can cost a player a summer.

1. **The costliest slip can't be undone.** With `--seed 7`, type `go b1`, `stake`, `dig 40` (for
   `dig 4`) and `undo`. The dig takes 120 meals and finds nothing, and the answer is "There's nothing to
   undo." The ticket for `undo` asks for "the latest order that cost meals". Taking back a pan, a dig,
   a trench or mining would make what it found free, which is the open question in NOTES.md.
2. **The game never says that some work is final.** The help says that `undo` will "take back your last
   piece of work", and the refusal gives no reason. With `--seed 0`, type `go a5`, `go b3` (for
   `go g3`), `p` and `undo`. The pan has made the wrong walk final too, with no warning. Only README.md
   and NOTES.md explain it.
3. **Ctrl-C loses the summer, with no autumn.** With `--seed 7`, type `go f4` and `pan`, and press
   Ctrl-C. Nothing is shown or saved. Ctrl-D does show autumn.

## 2027-01-08, at 6b85c1f: no bug found in a second review

I looked where the review above didn't, all on the built program:
- The given cases. The 19 in ticket.jsonl and turns.jsonl match exactly, and the 13 older ones in
  examples.jsonl match apart from the help's line for `undo`.
- Random summers on 4,000 more rivers, most of them kept to the veins or the poorest gravel, with about
  200 digs that ran dry. I checked both tables in `notes`, the map's averages and looks, which patch a
  plain `pan` tries, the reason for each of the twelve refusals, the ways up and down, the days and
  total of each dig and spell of mining, each row's "You took" in autumn, the percentage and the verdict.
- Every patch of every site on 6,000 rivers, panned once. Gravel had gold exactly at and below the veins,
  and every mother lode had a rough pan within two steps. The largest pan, 5,094 mg, fits the map.
  No two rivers were alike, and the kind of ground gives no hint of a vein.
- Playing a line at a time through a pipe and a terminal, blocking or not, with a resize, a stop and a
  resume in the middle of a line, and after seven minutes of silence.
- 100 new games started at once. Each got its own number, which played the same river again.
- A byte-order mark, no-break spaces, an arrow key, and near misses such as `go to f3`, `d 1`, `m 5`,
  `dig 5 days` and `home now`. The byte-order mark is dropped, and none of the rest starts any work.

### For the owner to decide
The three points above still stand. These two break no rule either.

1. **The game never says that blank pans can hide a vein.** With `--seed 12`, type `go a9` and `pan`
   three times. Each says "No color", yet `trench` strikes a lesser vein there. With `--seed 712`, all
   three patches at D2 are blank, two steps below the vein at D4. The help says to try both branches
   and follow rough pans, so a player would give that branch up. Only README.md warns of it. It's rare:
   58 of 21,035 veins were blank in all three patches, all of them lesser veins in rapids.
2. **Following the clues pays, but only a little more than never panning.** On rivers 0 to 1999, a
   simple player who follows rough pans to a vein averaged 57% of autumn's yardstick. One who just
   trenches the nearest untried site that's four or more steps from the mouth averaged 52%, and did
   better on 487 rivers. Both then mined and dug at the first vein that they struck. A cleverer player
   may gain more from pans. The players in src/balance.tests only wash gravel, so no test sees this.
