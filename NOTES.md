# Notes

## Rules that must always hold
1. Gold lies only at a vein or downstream from one.
2. Every grain in my pouch came out of gravel or a vein, which is poorer by just that much.
3. The gold left in the gravel falls with every washing that pays, and washing the same gravel the
   same way again never pays more than it did before. Nor does mining a vein again.
4. Sampling never moves the gold that I leave behind.
5. All work costs provisions, I can't spend what I don't have, and a refused order costs nothing.
6. The clues are honest: rough gold means that a vein is near, and following it pays.
7. Until autumn, I'm told only what my own pans, digs, trenches and shafts have turned up. Nothing
   free or refused tells me more than my work has.
8. Once a pan at a site has looked rough, the map marks that site rough for the rest of the summer.
9. The map never gives a site a look that none of my pans there had.
10. A short form of an order does just what the long form does, at the same cost.
11. A trench strikes a vein exactly where autumn shows one.
12. Working a vein changes no gravel and no other vein, and washing gravel changes no vein.
13. Once an order has been taken back, the rest of the summer and autumn go exactly as if I had never
    given it, except that there's nothing to undo until I've worked again.
14. A refused `undo` changes nothing.
15. The help and the refusal promise no more than `undo` does, apart from two limits that README.md
    gives: work that eats the last meal ends the summer, and a second `undo` reaches no further back.
16. Over many rivers, hunting for veins by my pans pays clearly better than trenching blind.

## Other rules that a player would notice
- Provisions are the only clock. Summer ends with the last meal, on `home` or `quit`, or when the
  input ends, and autumn is shown each time. Ctrl-C, or input that can't be read, ends the game with
  no autumn. The way home is free, and nothing is saved.
- A step, a pan or a stake takes half a day, a trench a day, and a trough or a shaft three days.
- Work that needs more meals than are left is refused whole, and not done in part.
- `undo` is free, and takes back my last piece of work if that was a walk, a stake, a trough or a shaft.
  Free orders, mistakes and refused work since then don't count. It answers "You think better of it.",
  and then what `look` would say. It has no short form, and takes no more words.
- A pan, a dig, a trench or mining is final, even if it found nothing, and so is all the work before it.
  So is work that eats the last meal.
- Every refused `undo` gets the same two lines, whatever the reason: "There's nothing to undo. You can
  take back only your last piece of work, and never a pan, a trench, a dig or mining."
- A pan takes its gold out of the ground, and the player keeps it.
- Repeated washings can tie, and a better tool can get more than a worse one did before it.
- Stakes, troughs and shafts can't be moved. A shaft takes the nails of one trough, and both may stand
  on one claim. A trough makes no difference to mining.
- A vein's store is the weight that it shed in a hundred floods, all in coarse grains.
- A trench needs no claim, and tells whether its own site has barren rock, a lesser vein or the mother
  lode. A second one there is refused, even before a lack of meals.
- A shaft is refused for the first of these that applies: it's not my claim, no trench of mine has
  struck a vein here, I have a shaft here already, no nails, too few meals.
- Mining is refused without a shaft here, and then for too few meals. Its days are read and reported
  as a dig's are.
- The river's number is printed at the start.
- The shape of the river and each site's ground are known from the start.
- There are three or four veins, each on its own stream, at least four steps from the mouth.
- At a fork, `up` keeps to the same stream. A site's label alone means `go` there.
- Orders can be in either case, and blank lines are ignored. `u`, `d`, `p`, `l`, `m` and `n` are short
  for `up`, `down`, `pan`, `look`, `map` and `notes`. `go up`, `go down`, `go home`, `quit`,
  `claim`, `stake claim`, `build trough`, `build shaft`, `notebook` and `?` are understood too.
- A pan looks rough if half of its weight is coarse and a vein is at most two steps upstream.
  Otherwise it's fine if a quarter of its weight is specks, or else worn.
- A vein needn't pan rough, since gold from further up can swamp its own. It needn't show any color
  either, and the help warns of that.
- The map marks a site rough if any pan there was. Otherwise it takes the site's pans together, and
  calls them fine if a quarter of their weight is specks, or else worn.
- A plain `pan` tries the patch that has been panned least.
- The map shows the average of every pan at a site, blank ones included, and the notes show the
  latest from each patch.
- Arriving or looking tells of my claim, my trough, what my trench found and my shaft, in that order.
- The map puts `*` before a vein that I've struck and `x` before a barren trench, but `@` wins where I
  stand. Its key always has a line for them. A shaft has no mark.
- The notes end with a table of my trenches, in the same order of sites as the pans. A table with no
  rows is left out, and the notebook is empty only if both are.
- No line breaks between a weight's number and its unit. Both go to the next line.
- A pan is always shown in milligrams. Other weights from a gram up are shown rounded down to a
  tenth. The maps round up, so that a trace of gold never looks like none.
- Autumn's ledger begins with the mother lode, and then the lesser veins by label. "The whole river"
  counts veins and gravel, but "Everywhere else" and the map's grams are gravel alone.
- Autumn measures the pouch against a summer with a shaft at the mother lode and a trough at the
  richest gravel, which may be the same site. It goes first to whichever is nearer the mouth, pays for
  every step, stake, trench and building, keeps the trench's gold, and shares its days in the best way.
  It never pans. A good player can beat that simple plan, and get more than 100%.
