# Notes

## Open questions about the spec
- Does a sample take gold out of the ground? The spec speaks of "the remaining gold", so here it
  does. The player keeps what's in the pan, and every other grain stays where it was.
- Must reworked gravel yield strictly less? Here each washing takes a fixed share of what's left, in
  whole grains, so repeated pans often tie: on river 7, A1's head pans 60 mg five times running. A
  better tool can also get more than a worse one did before it.
- Should a vein always pan rough? Here gold from further up can swamp it, as at A5 on river 4628.
  About three rivers in a hundred have a vein where no patch's first pan is rough.
- Should the river's number be kept back until autumn? Here it's printed at the start, so a player
  can see the whole river by running a second game with it.
- Should autumn measure the pouch against the best possible summer? Here it uses a simple plan, which
  can be beaten on most rivers: three claims get 111% of it on river 840.

## Rules that must always hold
1. Gold lies only at a vein or downstream from one.
2. Every grain in my pouch came out of the gravel, and the gravel is poorer by just that much.
3. Washing the same gravel the same way again never pays more than it did before.
4. Sampling never moves the gold that I leave behind.
5. All work costs provisions, I can't spend what I don't have, and a refused order costs nothing.
6. The clues are honest: rough gold means that a vein is near, and following it pays.
7. Until autumn, I'm told only about the gold that I've washed myself.
8. Once a pan at a site has looked rough, the map marks that site rough for the rest of the summer.
9. The map never gives a site a look that none of my pans there had.
10. A short form of an order does just what the long form does, at the same cost.

## Other rules that a player would notice
- Provisions are the only clock. Summer ends with the last meal, on `home` or `quit`, or when the
  input ends, and autumn is shown each time. Ctrl-C, or input that can't be read, ends the game with
  no autumn. The way home is free, and nothing is saved.
- A step, a pan or a stake takes half a day, and a trough takes three days.
- Work that needs more meals than are left is refused whole, and not done in part.
- Stakes and troughs can't be moved.
- The shape of the river and each site's ground are known from the start.
- There are three or four veins, each on its own stream, at least four steps from the mouth.
- At a fork, `up` keeps to the same stream. A site's label alone means `go` there.
- Orders can be in either case, and blank lines are ignored. `u`, `d`, `p`, `l`, `m` and `n` are short
  for `up`, `down`, `pan`, `look`, `map` and `notes`. `go up`, `go down`, `go home`, `quit`,
  `claim`, `stake claim`, `build trough`, `notebook` and `?` are understood too.
- A pan looks rough if half of its weight is coarse and a vein is at most two steps upstream.
  Otherwise it's fine if a quarter of its weight is specks, or else worn.
- The map marks a site rough if any pan there was. Otherwise it takes the site's pans together, and
  calls them fine if a quarter of their weight is specks, or else worn.
- A plain `pan` tries the patch that has been panned least.
- The map shows the average of every pan at a site, blank ones included, and the notes show the
  latest from each patch.
- A pan is always shown in milligrams. Other weights from a gram up are shown rounded down to a
  tenth. The maps round up, so that a trace of gold never looks like none.
- Autumn measures the pouch against a summer with troughs at the two richest sites. That isn't always
  the best plan, so more than 100% is possible.
