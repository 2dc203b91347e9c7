# Color in the Pan

Color in the Pan is a terminal game about knowing when to stop looking and start digging. A few veins
of gold are hidden in the hills, and four hundred floods have carried their grains down a branching
river. You have one summer to trace the gold and take home as much as you can, by washing the gravel
or by mining a vein. In autumn, the whole river is revealed beside what you took.

## Playing a summer

    stet build
    tmp/main              # a new river
    tmp/main --seed 7     # the same river every time

Type one order on each line. The map needs a terminal with UTF-8 and 80 columns.

You start at the river's mouth with 150 meals, three claim stakes, and the nails for two troughs, two
shafts or one of each. All work costs meals, and the summer ends when you eat the last one or go home.

| Order | What it does | Meals |
|-|-|-|
| `go B2`, `up`, `down` | Walks the banks | 1 a step |
| `pan`, `pan tail` | Washes 1/100 of the gold in the site's head, middle or tail | 1 |
| `trench` | Tells whether the site has a vein, once, and picks 1/100 of its gold | 3 |
| `stake` | Claims the site, so that you may dig and build there | 1 |
| `build` | Builds a washing trough on your claim | 9 |
| `shaft` | Sinks a shaft on your claim, where your trench has struck a vein | 9 |
| `dig`, `dig 5` | Washes 1/25 of what's left in your claim's gravel each day, or 1/8 with a trough | 3 a day |
| `mine`, `mine 5` | Takes 1/10 of what's left in your shaft's vein each day | 3 a day |
| `map`, `notes` | Opens the field notebook | |
| `look`, `help` | Describes the site, or the orders | |
| `undo` | Takes back your last piece of work, if it was a walk, a stake, a trough or a shaft | |
| `home` | Ends the summer | |

Pan as you go upstream. A rough pan means that a vein is within two steps, but a pan that's worn, fine
or even blank doesn't rule one out, least of all in rapids. Only a trench makes sure. Each vein has gold
of its own, apart from the gravel, and the mother lode has the most. Slow bends can be worth digging
far from any vein, and rapids hold the least.

A pan, a trench, a dig or mining is final, since you'd still know what it found, and so is all the work
before it. `undo` has two more limits. A second `undo` reaches no further back, and work that eats your
last meal ends the summer before you can take it back.

## An example

This command plays a short summer on river 7:

    printf 'go f3\npan\ntrench\nup\ntrench\nstake\nshaft\nmine 10\nmap\nhome\n' | tmp/main --seed 7

It prints an opening that ends at the river's mouth, and then these answers. Here each is shown under
its order, which is marked with `>`. The pan at F3 is rough but the rock there is barren, so the vein
must be upstream.

```text
> go f3
F3, on the Fox. Water slides over a bedrock ledge, its cracks packed with
grit.
  Up:   F4 (slow bend)
  Down: F2 (rapids)
[Day 5 | at F3 | 142 meals | 3 stakes | nails for 2 troughs | pouch 0 mg]

> pan
You swirl gravel from the head down to black sand.
Good color: 5 coarse grains, 7 flakes, 1 speck. In all, 322 mg.
It's rough and jagged, with quartz still clinging. A vein is close.
[Day 5 | at F3 | 141 meals | 3 stakes | nails for 2 troughs | pouch 322 mg]

> trench
You cut a trench across the hillside. Barren rock: there's no vein at F3.
[Day 6 | at F3 | 138 meals | 3 stakes | nails for 2 troughs | pouch 322 mg]

> up
F4, on the Fox. The current slows around a wide bend, and drops what it
carries.
  Up:   only a spring
  Down: F3 (bedrock ledge)
[Day 7 | at F4 | 137 meals | 3 stakes | nails for 2 troughs | pouch 322 mg]

> trench
You cut a trench across the hillside, and strike the mother lode!
You pick 4.0 g out of the quartz.
[Day 8 | at F4 | 134 meals | 3 stakes | nails for 2 troughs | pouch 4.3 g]

> stake
You drive a stake and carve your name on it. F4 is yours to dig.
[Day 8 | at F4 | 133 meals | 2 stakes | nails for 2 troughs | pouch 4.3 g]

> shaft
After 3 days of blasting and timbering, your shaft is down to the ore.
[Day 11 | at F4 | 124 meals | 2 stakes | nails for 1 trough | pouch 4.3 g]

> mine 10
You mine for 10 days, and crush 264.1 g from the ore. Day by day: 40.5 g,
36.5 g, 32.8 g, 29.5 g, 26.6 g, 23.9 g, 21.5 g, 19.4 g, 17.4 g, 15.7 g.
[Day 21 | at F4 | 94 meals | 2 stakes | nails for 1 trough | pouch 268.4 g]

> map
              ╭─ B1 ─── B2 ───~B3~ Bear
              │
              │                           ╭─(E1)───(E2) Elk
              │                           │
              │                    ╭─~D1~─┴─~D2~───[D3]─── D4 ─── D5  Dipper
              │                    │
              │                    │             ╭─[H1]───~H2~───(H3) Heron
              │                    │             │
──[A1]─── A2 ─┴─(A3)─┬─(A4)───~A5~─┴─ A6 ─┬─~A7~─┴─ A8 ───[A9] Antler
                     │                    │
                     │                    ╰─ F1 ───~F2~─┬x[F3]──@(F4) Fox
                     │                                  │ 322r  +
                     │                                  ╰─~G1~───[G2] Grouse
                     │
                     ╰─[C1]───[C2]─── C3  Crow

Water runs left.  (A1) slow bend   [A1] ledge   ~A1~ rapids   A1 gravel bar
@ you   + claim   # trough   120r: 120 mg a pan, r rough, w worn, f fine
* a vein that you struck   x barren rock
[Day 21 | at F4 | 94 meals | 2 stakes | nails for 1 trough | pouch 268.4 g]
```

Under each site that you've panned, the map gives the milligrams in an average pan. It marks the site
rough if any pan there was, and otherwise worn or fine, by its pans taken together. A vein that you've
struck gets a `*` before it and a barren trench an `x`, except where you stand.

Then `home` brings autumn, which maps all the gold and measures your pouch against a yardstick:

```text
You take home 268.4 g of gold.
With this map in spring, a shaft at F4 and a trough at F4 would have yielded
684.2 g. You got 39% of that.
Honest wages for a hard summer.
```

## What's proved

These rules hold on every river. They're about what an order does and what the game records of it, and
not about the words that it prints. The proofs don't rule out a crash.

- **Gold lies only at a vein or downstream from one.** What the floods leave at the sites and carry to
  the sea weighs just what the veins shed.
- **Your pouch weighs just what has left the gravel and the veins.** Work takes its share in the table,
  rounded down for each size of grain, from the site where you stand. It touches no other gold, and
  never adds or moves any.
- **Reworking never pays more.** That goes for panning the same patch, a day's digging of the same site
  with the same tool, and a day's mining of the same vein.
- **Work costs the meals in the table.** It's done exactly when it's allowed and you have the food, and
  refused work changes nothing. You dig, build and mine only on your own claims, and never use more
  stakes or nails than you packed.
- **A trench finds a vein exactly where there is one, and a rough pan is at most two steps below one.**
  The second holds because the game checks the distance for every pan.
- **`undo` leaves no trace.** After a walk, a stake, a trough or a shaft, it restores the game as it
  was, with nothing more to undo. Otherwise it changes nothing, so it never puts gold back.
- **The notebook keeps your pans.** Opening it changes nothing. A site's reading ends in `r` exactly
  when a pan there was rough, and in `w` or `f` only if one had that look. The last relies on a check
  that runs as each pan is recorded.
- **The river keeps its secret.** No answer depends on hidden gold, beyond what your own work has
  turned up, and no order is answered once autumn has been revealed.

## What's only tested

- Tests check that a line starts the order that you meant, which reason a refusal gives, and that the
  last meal or `home` ends the summer.
- They check what's printed, including the rest of the notebook and all of autumn. The numbers are
  compared with the gravel and the veins over whole generated summers, and the yardstick with a model.
- They check the shape of the river, where its veins lie, that the mother lode is the richest, and how
  the floods share the gold among the sites.
- They hold the help's advice against the rivers, and what it promises of `undo` against the game.
- They check that sampling for a while beats both digging blind and sampling all summer, for simple
  players who only wash gravel, on 60 rivers.
- They check that pans help to find a vein. On rivers 0 to 299, a player who trenches where its pans
  are rough averages **80%** of autumn's yardstick, and one who never pans averages **61%**. Both keep
  four or more steps from the mouth, and work the vein that they settle for in the same way.
