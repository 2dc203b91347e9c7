# Color in the Pan

A terminal game. Spend one summer tracing gold up a branching river, and decide when to stop
sampling and start digging. A few veins are hidden in the hills, and four hundred floods have carried
their grains downstream. You have 150 meals, three claim stakes and the nails for two troughs. In
autumn, the whole river is revealed beside what you took home.

## Playing

    stet build
    tmp/main              # a new river
    tmp/main --seed 7     # the same river every time

Type one order on each line. The map needs a terminal with UTF-8 and 80 columns.

| Order | What it does | Meals |
|-|-|-|
| `go B2`, `up`, `down` | Walks the banks | 1 a step |
| `pan`, `pan tail` | Washes 1/100 of the gold in the site's head, middle or tail | 1 |
| `stake` | Claims the site, so that you may dig and build there | 1 |
| `build` | Builds a washing trough | 9 |
| `dig`, `dig 5` | Washes 1/25 of what's left at the site each day, or 1/8 with a trough | 3 a day |
| `map`, `notes` | Opens the field notebook | |
| `look`, `help` | Describes the site, or the orders | |
| `home` | Ends the summer | |

A rough pan means that a vein is within two steps. Slow bends can be rich far from any vein, and
rapids hold so little that a blank pan there proves nothing. This is part of a notebook's map, with
the milligrams in a pan, and whether they were rough, worn or fine:

    ── A1 ───~A2~─┴─(A3)─┬─(A4)─┴─ A5 ─┬─~A6~─┴─ A7 ───[A8]───[A9] Antler
             28f         │ 732w        │ 336r
                         │             ╰─~G1~───~G2~───(G3) Grouse
                         │
                         ╰─[D1]──@(D2)─── D3  Dipper
                            0      0

To watch a short season:

    printf 'go f4\npan\nstake\nbuild\ndig 10\nmap\nhome\n' | tmp/main --seed 7

## What's proved

- Gold lies only at a vein or downstream from one.
- Each grain that the floods left at a site is either still there or has been recovered, and the
  pouch weighs exactly what has left the gravel.
- No pan or other work adds a grain to any patch of gravel, or changes the veins or where gold was
  placed. A washing touches only one site, and a pan only one patch.
- The same washing of the same gravel never pays more than it did before.
- All work costs at least a meal, and refused work changes nothing. With a meal left, you can always
  pan.
- You dig and build only on your own claims, and have at most three claims and two troughs.

These hold whenever the code returns. Indexes and arithmetic are checked at run time.

## What's only tested

- That the floods neither make nor lose gold, that gold gets finer with distance, that a rough pan is
  within two steps of a vein, and that far bends are often rich.
- That sampling for a while beats both digging blind and sampling all summer, for simple players on
  60 rivers.
- The exact prices and shares, and that work is done where you stand, with the tool that's there.
- Reading orders, and all that's printed, including the maps and the autumn report.

Nothing is given away before autumn because the narration and the notebook are never handed the
goldfield. That's a matter of design, with no proof.
