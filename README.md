# Color in the Pan

A terminal game. Spend one summer tracing gold up a branching river, and decide when to stop
sampling and start digging. A few veins are hidden in the hills, and four hundred floods have carried
their grains downstream. You can wash the gravel, or strike a vein and mine it. You have 150 meals,
three claim stakes and the nails for two troughs, two shafts or one of each. In autumn, the whole
river is revealed beside what you took home.

## Playing

    stet build
    tmp/main              # a new river
    tmp/main --seed 7     # the same river every time

Type one order on each line. The map needs a terminal with UTF-8 and 80 columns.

| Order | What it does | Meals |
|-|-|-|
| `go B2`, `up`, `down` | Walks the banks | 1 a step |
| `pan`, `pan tail` | Washes 1/100 of the gold in the site's head, middle or tail | 1 |
| `trench` | Tells whether the site has a vein, once, and picks 1/100 of its gold | 3 |
| `stake` | Claims the site, so that you may dig and build there | 1 |
| `build` | Builds a washing trough | 9 |
| `shaft` | Sinks a shaft on your claim, where your trench has struck a vein | 9 |
| `dig`, `dig 5` | Washes 1/25 of what's left at the site each day, or 1/8 with a trough | 3 a day |
| `mine`, `mine 5` | Takes 1/10 of what's left in your shaft's vein each day | 3 a day |
| `map`, `notes` | Opens the field notebook | |
| `look`, `help` | Describes the site, or the orders | |
| `undo` | Takes back your last piece of work, if it was a walk, a stake, a trough or a shaft | |
| `home` | Ends the summer | |

A pan, a trench, a dig or mining is final, since you'd still know what it found, and so is all the work
before it. `undo` has two more limits. A second `undo` reaches no further back, and work that eats your
last meal ends the summer before you can take it back.

A rough pan proves that a vein is within two steps, but its absence proves nothing: even a vein
needn't pan rough. Slow bends can be rich far from any vein, and rapids hold the least. A blank pan
proves nothing either, least of all in rapids: a lean patch can show no color even at a vein. Only a
trench makes sure. Each vein has gold of its own, apart from the gravel, and the mother lode has most.

This is part of a notebook's map, with the milligrams in an average pan. A site is marked rough if any
pan there was, and otherwise worn or fine, by its pans taken together:

    ── A1 ───~A2~─┴─(A3)─┬─(A4)─┴─ A5 ─┬─~A6~─┴─ A7 ───[A8]───[A9] Antler
             28f         │ 732w        │ 336r
                         │             ╰─~G1~───~G2~───(G3) Grouse
                         │
                         ╰─[D1]──@(D2)─── D3  Dipper
                            0      0

A vein that you've struck gets a `*` before it, and a barren trench an `x`.

To watch a short season:

    printf 'go f4\npan\ntrench\nstake\nbuild\nshaft\ndig 10\nmine 10\nmap\nhome\n' | tmp/main --seed 7

## What's proved

The proofs are about what an order does, and what the game records of it. That the line you type starts
the order that you meant, which reason a refusal gives, and that the right words and numbers are
printed, are only tested. The proofs don't rule out a crash: indexes and arithmetic are checked as the
game runs.

The river:

- Gold lies only at a vein or downstream from one.
- The floods neither make nor lose gold. What they leave at the sites and carry to the sea weighs just
  what the veins shed. That each site's gravel gets the right part of it is only tested.
- A vein's store is the weight that it shed in a hundred floods, all in coarse grains. No site has two
  veins.

The work:

- Each grain that the floods left at a site, or that a vein held in spring, is either still there or
  has been recovered. The pouch weighs exactly what has left the gravel and the veins.
- No work adds a grain to any patch of gravel or any vein, moves a vein or changes where gold was
  placed.
- A pan gets 1/100 of one patch where you stand, and leaves every other patch on the river as it was.
  Each day of a dig gets 1/25 of the site's three patches, or 1/8 if your trough is there, and touches
  no other site. Shares are rounded down for each size of grain. No other work touches any gravel.
- A trench finds a vein exactly where there is one, and tells the mother lode from the lesser veins.
  That the mother lode is the richest, and that autumn shows the same veins, are only tested.
- A trench gets 1/100 of the grains in the vein where you stand, or nothing from barren rock. Each day
  of mining gets 1/10 of those that are left, with or without a trough. Both round down, and leave
  every other vein as it was. No other work touches any vein.
- Panning the same patch again never pays more than it did before. Nor does a day's digging of the
  same site with the same tool, or a day's mining of the same vein. A plain `pan` moves on to another
  patch, which may pay more.
- Work costs the meals in the table above, and is done whenever the rules allow it and you have the
  food. Refused work changes nothing. With a meal left, you can always pan.
- You dig and build only on your own claims, and have at most three claims, and two troughs and shafts
  in all. You trench a site only once, sink a shaft only where your trench has struck a vein, and mine
  only at your shaft.
- A pan that looks rough is at most two steps below a vein. That's so because the game checks the
  distance for every pan. The mix of grains alone wouldn't ensure it.

Taking back a slip (src/undoing.stet):

- After a walk, a stake, a trough or a shaft, `undo` leaves the game just as it was before that order,
  with nothing more to undo. After any other work, it changes nothing.
- Apart from `undo`, a line that costs no meals leaves you and the river as they were, and doesn't
  change what `undo` would take back. That `home` is the only one to end the summer is only tested.
- Once an order has been taken back, later answers and autumn are just what they'd have been without
  the slip, except that there's nothing to undo until you've worked again.
- `undo` never changes the gravel, the veins, the pouch or the record of what you've found. With
  nothing to take back, it changes nothing at all.

Work that eats the last meal ends the summer before you can undo it. That's only tested.

The notebook:

- Opening `map` or `notes` changes nothing.
- A site's reading on the map, such as `336r`, ends in `r` exactly when a pan there has looked rough.
  No work or `undo` drops or changes a recorded pan, so that lasts all summer.
- It ends in `w` or `f` only if a pan there had that look. That relies on each pan's look fitting its
  grains, which is checked as the pan is recorded.

The rest of what the notebook shows is only tested: both tables in `notes`, the map's numbers and
marks, its choice between worn and fine where there were both, and which site a reading is drawn under.

The secret:

- You start in the same place, with the same supplies and an empty notebook, wherever the gold is.
- No answer or refusal depends on anything hidden, apart from the grains that you've recovered, how
  your pans looked and what your trenches found. Hidden gold never decides what work a line does.
  So nothing free or refused tells you more than the river's map and your work have (src/secrecy.stet).
- No order is answered once autumn has been revealed.

That the program prints nothing else is only tested. The river's number is no secret, so you can see
its autumn by playing it twice.

## What's only tested

- That each site holds the sum of what the veins above it left there, that gold gets finer with
  distance, that rough pans tend to mark rich gravel, and that far bends are often rich.
- What the help says about ledges, bends and rapids, and about blank pans at a vein.
- The shape of the river, and where its veins may lie.
- That sampling for a while beats both digging blind and sampling all summer, for simple players on
  60 rivers. They only wash gravel.
- That pans help to find a vein (src/hunting.tests). On rivers 0 to 299, a player who trenches where
  its pans are rough averages **80%** of autumn's yardstick, and one who never pans averages **61%**.
  Both keep to the hills, four or more steps from the mouth, hold out for the mother lode until they've
  eaten 90 meals, and then work their best vein in the same way. The first has to average a quarter more
  than the second, and falls short if its pans are all blank, or are shuffled among the sites.
- That autumn's yardstick, a shaft and a trough, pays its way and shares its days in the best way. It's
  compared with a model on generated rivers.
- Reading orders, and that mistakes and looking around are free. Every spelling of an order is tried
  at each turn of generated summers, and has to do just what that order does.
- Whole generated summers with slips taken back, against the same summers replayed without them.
- That the help and a refused `undo` offer to take back just the kinds of work that `undo` does, and
  that the help calls the rest final. It's tried after all work in generated summers, but for the last
  meal's.
- All that's printed. Over whole summers on generated rivers, each pan's grains, each trench's gold,
  the days and total of each dig and each spell of mining, and the pouch are compared with what left
  the gravel and the veins, and no weight may be split from its unit. Autumn's map, ledger and
  reckoning are compared with the veins and the gravel, and with a trench at every site. The map and
  the notes are compared with what the player has done and been told. The other text is tested on
  examples.
