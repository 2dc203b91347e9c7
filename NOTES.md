# Notes

## Rules that must always hold
1. Gold lies only at a vein or downstream from one.
2. Every grain in my pouch came out of gravel or a vein, which is poorer by just that much.
3. The gold left in the gravel falls with every washing that pays, and washing the same gravel the
   same way again never pays more than it did before. Nor does mining a vein again.
4. No work, not even sampling, moves the gold that I leave behind. Working a vein changes no gravel and
   no other vein, and washing gravel changes no vein.
5. All work costs provisions, and I can't spend what I don't have. A refused order, `undo` included,
   costs nothing and changes nothing.
6. The clues are honest: rough gold means that a vein is near, and following it pays. Over many rivers,
   hunting for veins by my pans pays clearly better than trenching blind.
7. Until autumn, I'm told only what my own pans, digs, trenches and shafts have turned up. Nothing
   free or refused tells me more than my work has.
8. The map never gives a site a look that none of my pans there had, and once one has looked rough, it
   marks that site rough for the rest of the summer.
9. A short form of an order does just what the long form does, at the same cost.
10. A trench strikes a vein exactly where autumn shows one.
11. Once an order has been taken back, the rest of the summer and autumn go exactly as if I had never
    given it, except that there's nothing to undo until I've worked again.
12. The help and a refused `undo` promise no more than `undo` does, apart from two limits that README.md
    gives: work that eats the last meal ends the summer, and a second `undo` reaches no further back.

## Other rules that a player would notice

### The summer
- The river's number is printed at the start. It's no secret, so playing it twice shows its autumn.
- Provisions are the only clock. A step, a pan or a stake takes half a day, a trench a day, and a trough
  or a shaft three days.
- The end of the input also ends the summer, and autumn is shown. Ctrl-C, or input that can't be read,
  ends the game with no autumn. Nothing is saved.

### The river
- The shape of the river and each site's ground are known from the start.
- There are three or four veins, each on its own stream, at least four steps from the mouth.
- A vein's store is the weight that it shed in a hundred floods, all in coarse grains.
- A pan looks rough if half of its weight is coarse and a vein is at most two steps upstream.
  Otherwise it's fine if a quarter of its weight is specks, or else worn. So gold from further up can
  swamp a vein's own.

### Orders
- Orders can be in either case, and blank lines are ignored. `u`, `d`, `p`, `l`, `m` and `n` are short
  for `up`, `down`, `pan`, `look`, `map` and `notes`. `go up`, `go down`, `go home`, `quit`,
  `claim`, `stake claim`, `build trough`, `build shaft`, `notebook` and `?` are understood too.
- At a fork, `up` keeps to the same stream. A site's label alone means `go` there.
- A plain `pan` tries the patch that has been panned least, so it may pay more than the last one did.
- Repeated washings can tie, and a better tool can get more than a worse one did before it.
- Work that needs more meals than are left is refused whole, and not done in part.
- Stakes, troughs and shafts can't be moved. A trough and a shaft may stand on one claim, but the trough
  makes no difference to mining.
- A trench needs no claim, and tells whether its own site has barren rock, a lesser vein or the mother
  lode. A second one there is refused, even before a lack of meals.
- A shaft is refused for the first of these that applies: it's not my claim, no trench of mine has
  struck a vein here, I have a shaft here already, no nails, too few meals.
- Mining is refused without a shaft here, and then for too few meals. Its days are read and reported
  as a dig's are.
- `undo` looks past free orders, mistakes and refused work. It answers "You think better of it.", and
  then what `look` would say. It has no short form, and takes no more words.
- Every refused `undo` gets the same two lines, whatever the reason: "There's nothing to undo. You can
  take back only your last piece of work, and never a pan, a trench, a dig or mining."

### What's printed
- Arriving or looking tells of my claim, my trough, what my trench found and my shaft, in that order.
- The map's average counts blank pans too. With no rough pan, it calls a site fine if a quarter of its
  pans' weight is specks. Its key always has a line for trenches, and a shaft has no mark.
- The notes show the latest pan from each patch, and then a table of my trenches, in the same order of
  sites. A table with no rows is left out, and the notebook is empty only if both are.
- No line breaks between a weight's number and its unit. Both go to the next line.
- A pan is always shown in milligrams. Other weights from a gram up are shown rounded down to a
  tenth. The maps round up, so that a trace of gold never looks like none.
- Autumn's ledger begins with the mother lode, and then the lesser veins by label. "The whole river"
  counts veins and gravel, but "Everywhere else" and the map's grams are gravel alone.
- Autumn's yardstick is a summer with a shaft at the mother lode and a trough at the richest gravel,
  which may be the same site. It goes first to whichever is nearer the mouth, pays for every step,
  stake, trench and building, keeps the trench's gold, and shares its days in the best way. It never
  pans. A good player can beat that simple plan, and get more than 100%.
