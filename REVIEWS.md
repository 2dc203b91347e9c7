# Reviews

## 2027-01-08, at 2864fdc: no bug found

What I tried, all on the built program:
- Random summers on 5,200 rivers, with 35,000 undos, against a separate model of the rules. I compared
  prices, the status line, pans' looks, trenches, the map's lines and marks, the ledger's sums and the
  width of each line. Each autumn matched a replay that left out the slips and the free orders.
- Autumn's yardstick on 520 of those rivers, by playing each way to share its days. The best matched.
- Starting and ending 50,000 more rivers. None crashed or was wider than 80 columns.
- Days of 0, -1, +1, 1.5 and 2^63, tabs, CR LF, NUL, broken UTF-8, a last line with no newline, a line
  of 30 MB, and 300,000 lines of walks, maps and undos (2.4 s).
- Bad seeds, unreadable input, a full disk for the output, Ctrl-C and Ctrl-D at a terminal, and the
  program piped into itself.

### For the owner to decide
NOTES.md gives each of these as a rule, so I don't count them as bugs. Each can cost a player a summer.

1. **The costliest slip can't be undone.** With `--seed 7`, type `go b1`, `stake`, `dig 40` (for
   `dig 4`) and `undo`. The dig takes 120 meals and finds nothing, and the answer is "There's nothing to
   undo." The ticket for `undo` asks for "the latest order that cost meals". Taking back a pan, a dig,
   a trench or mining would make what it found free, which is the open question in NOTES.md.
2. **The game never says that some work is final.** The help says that `undo` will "take back your last
   piece of work", and the refusal gives no reason. With `--seed 0`, type `go a5`, `go b3` (for
   `go g3`), `p` and `undo`. The pan has made the wrong walk final too, with no warning. Only README.md
   and NOTES.md explain it.
3. **Ctrl-C loses the summer, with no autumn.** With `--seed 7`, type `go f4` and `pan`, and press
   Ctrl-C. Nothing is shown or saved. Ctrl-D does show autumn.
