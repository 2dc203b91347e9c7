// Whole seasons of trenching and mining, with the exact words that the owner asked for.
import ./helpers { play }

test "a barren trench, and then a shaft at the mother lode" {
  orders = "go f3, pan, trench, look, up, pan, trench, stake, shaft, mine, mine 4, look, "
    + "map, down, map, notes, home"
  told = play(7, orders).transcript()
  expect told.contains("""
                         │                    ╰─ F1 ───~F2~─┬x[F3]──@(F4) Fox
                         │                                  │ 322r  +1986r
                         │                                  ╰─~G1~───[G2] Grouse
                         │
                         ╰─[C1]───[C2]─── C3  Crow

    Water runs left.  (A1) slow bend   [A1] ledge   ~A1~ rapids   A1 gravel bar
    @ you   + claim   # trough   120r: 120 mg a pan, r rough, w worn, f fine
    * a vein that you struck   x barren rock
    [Day 17 | at F4 | 108 meals | 2 stakes | nails for 1 trough | pouch 172.4 g]
    """)

  expect told.contains("""
    The latest pan from each patch:
    Site  Ground         Head           Middle  Tail  Dug
    F3    bedrock ledge  322 mg rough   -       -     -
    F4+   slow bend      1986 mg rough  -       -     -

    Your trenches:
    Site  Found        Picked  Mined
    F3    barren rock  -       -
    F4+   mother lode  4.0 g   166.0 g
    """)

  expect told.contains("""
    * vein   + claim   # trough   40g: the gold in its gravel in spring

    The mother lode was at F4. Lesser veins: A9, D5, G2.

    Site               In spring  You took  Still there
    F4+ mother lode      409.6 g   170.1 g      239.5 g
    A9  lesser vein      224.0 g      0 mg      224.0 g
    D5  lesser vein      204.8 g      0 mg      204.8 g
    G2  lesser vein      204.8 g      0 mg      204.8 g
    F4+ slow bend        351.5 g     1.9 g      349.5 g
    A4  slow bend        297.7 g      0 mg      297.7 g
    A9  bedrock ledge    295.6 g      0 mg      295.6 g
    F3  bedrock ledge    267.4 g    322 mg      267.1 g
    G2  bedrock ledge    264.3 g      0 mg      264.3 g
    A3  slow bend        149.1 g      0 mg      149.1 g
    Everywhere else      665.3 g      0 mg      665.3 g
    The whole river    3,334.4 g   172.4 g    3,162.0 g

    You take home 172.4 g of gold.
    With this map in spring, a shaft at F4 and a trough at F4 would have yielded
    684.2 g. You got 25% of that.
    Honest wages for a hard summer.
    """)
}

test "hindsight's own summer, with the last meals spent on pans" {
  orders = "go a5, stake, build, dig 17, go g1, trench, stake, shaft, mine 23, trench, "
    + "shaft, mine, notes, pan, pan"
  told = play(0, orders).transcript()
  expect told.contains("""
    You mine for 23 days, and crush 380.9 g from the ore. Day by day: 41.8 g,
    37.6 g, 33.8 g, 30.4 g, 27.4 g, 24.7 g, 22.2 g, 20.0 g, 18.0 g, 16.2 g,
    14.5 g, 13.1 g, 11.8 g, 10.6 g, 9.5 g, 8.6 g, 7.7 g, 6.9 g, 6.3 g, 5.6 g,
    5.1 g, 4.5 g, 4.1 g.
    [Day 51 | at G1 | 2 meals | 1 stake | nails for 0 troughs | pouch 640.4 g]

    You've already cut a trench here.

    You already have a shaft here.

    Too few meals. You have food for 2 steps or pans, or 0 days of heavy work.
    """)

  expect told.contains("""
    Site               In spring  You took  Still there
    G1+ mother lode      422.4 g   385.1 g       37.3 g
    A8  lesser vein       96.0 g      0 mg       96.0 g
    C3  lesser vein      153.6 g      0 mg      153.6 g
    D4  lesser vein      166.4 g      0 mg      166.4 g
    A5# slow bend        285.3 g   255.3 g       30.0 g
    C3  bedrock ledge    137.4 g      0 mg      137.4 g
    A1  bedrock ledge     82.0 g      0 mg       82.0 g
    D4  gravel bar        79.6 g      0 mg       79.6 g
    A2  bedrock ledge     73.9 g      0 mg       73.9 g
    D1  slow bend         65.8 g      0 mg       65.8 g
    G1+ rapids            61.6 g    472 mg       61.2 g
    Everywhere else      323.3 g      0 mg      323.3 g
    The whole river    1,947.8 g   640.8 g    1,306.9 g

    You take home 640.8 g of gold.
    With this map in spring, a shaft at G1 and a trough at A5 would have yielded
    640.4 g. You got 100% of that.
    You read that river like a book. They'll name it after you.
    """)
}

test "refusals and mistakes on the way to a shaft" {
  orders = "mine, shaft, go f3, stake, shaft, mine, trench, trench, shaft, up, shaft, stake, "
    + "shaft, mine 2, trench, trench, mine, build shaft, shaft, mine 0, mine lots, "
    + "mine 2 days, mine 50, home"
  told = play(7, orders).transcript()
  expect told.contains("""
    A shaft needs a vein that your trench has struck.

    You can only mine where you've sunk a shaft.

    You cut a trench across the hillside. Barren rock: there's no vein at F3.
    [Day 6 | at F3 | 138 meals | 2 stakes | nails for 2 troughs | pouch 0 mg]

    You've already cut a trench here.

    A shaft needs a vein that your trench has struck.
    """)

  expect told.contains("""
    You've already cut a trench here.

    You can only mine where you've sunk a shaft.

    After 3 days of blasting and timbering, your shaft is down to the ore.
    [Day 11 | at F4 | 124 meals | 1 stake | nails for 1 trough | pouch 4.0 g]

    You already have a shaft here.

    Mine for how many days? Give a number that a summer can hold, as in: mine 5

    Mine for how many days? Give a number that a summer can hold, as in: mine 5

    That's no order I know. Type help for the list.

    Too few meals. You have food for 124 steps or pans, or 41 days of heavy work.
    """)

  expect told.contains("""
    The whole river    3,334.4 g     4.0 g    3,330.3 g

    You take home 4.0 g of gold.
    With this map in spring, a shaft at F4 and a trough at F4 would have yielded
    684.2 g. You got 0% of that.
    You go home with blisters and a story.
    """)
}

test "a shaft and a trough on one claim" {
  orders = "go f4, pan, trench, stake, shaft, build, mine 2, dig 2, pan, mine, dig, look, "
    + "go g2, trench, stake, shaft, build, dig, notes, map, home"
  told = play(7, orders).transcript()
  expect told.contains("""
    You have no nails left for a shaft.

    You have no nails left for another trough.

    You dig for 1 day, and wash 10.5 g by hand.
    [Day 24 | at G2 | 88 meals | 1 stake | nails for 0 troughs | pouch 243.7 g]

    The latest pan from each patch:
    Site  Ground         Head           Middle        Tail  Dug
    F4#   slow bend      1986 mg rough  224 mg rough  -     115.0 g
    G2+   bedrock ledge  -              -             -     10.5 g

    Your trenches:
    Site  Found        Picked  Mined
    F4#   mother lode  4.0 g   109.9 g
    G2+   lesser vein  2.0 g   -
    """)

  expect told.contains("""
    Site               In spring  You took  Still there
    F4# mother lode      409.6 g   113.9 g      295.6 g
    A9  lesser vein      224.0 g      0 mg      224.0 g
    D5  lesser vein      204.8 g      0 mg      204.8 g
    G2+ lesser vein      204.8 g     2.0 g      202.8 g
    F4# slow bend        351.5 g   117.2 g      234.2 g
    A4  slow bend        297.7 g      0 mg      297.7 g
    A9  bedrock ledge    295.6 g      0 mg      295.6 g
    F3  bedrock ledge    267.4 g      0 mg      267.4 g
    G2+ bedrock ledge    264.3 g    10.5 g      253.7 g
    A3  slow bend        149.1 g      0 mg      149.1 g
    Everywhere else      665.3 g      0 mg      665.3 g
    The whole river    3,334.4 g   243.7 g    3,090.6 g

    You take home 243.7 g of gold.
    With this map in spring, a shaft at F4 and a trough at F4 would have yielded
    684.2 g. You got 35% of that.
    Honest wages for a hard summer.
    """)
}

test "two shafts, each with its own vein" {
  orders = "go b4, trench, notes, stake, shaft, mine 3, go a5, trench, stake, shaft, mine 3, "
    + "go b4, mine, build, notes, home"
  told = play(15, orders).transcript()
  expect told.contains("""
    You mine for 1 day, and crush 16.1 g from the ore.
    [Day 26 | at B4 | 85 meals | 1 stake | nails for 0 troughs | pouch 174.5 g]

    You have no nails left for another trough.

    The latest pan from each patch:
    Site  Ground         Head  Middle  Tail  Dug
    A5+   rapids         -     -       -     -
    B4+   bedrock ledge  -     -       -     -

    Your trenches:
    Site  Found        Picked  Mined
    A5+   mother lode  3.4 g   92.6 g
    B4+   lesser vein  2.2 g   76.2 g
    """)

  expect told.contains("""
    Site               In spring  You took  Still there
    A5+ mother lode      345.6 g    96.1 g      249.5 g
    B4+ lesser vein      224.0 g    78.4 g      145.6 g
    C1  lesser vein      115.2 g      0 mg      115.2 g
    F2  lesser vein      134.4 g      0 mg      134.4 g
    B4+ bedrock ledge    310.2 g      0 mg      310.2 g
    A4  gravel bar       193.4 g      0 mg      193.4 g
    F2  bedrock ledge    188.6 g      0 mg      188.6 g
    A1  bedrock ledge     99.2 g      0 mg       99.2 g
    B3  gravel bar        73.7 g      0 mg       73.7 g
    A2  gravel bar        59.7 g      0 mg       59.7 g
    A5+ rapids            51.6 g      0 mg       51.6 g
    Everywhere else      161.2 g      0 mg      161.2 g
    The whole river    1,957.1 g   174.5 g    1,782.6 g

    You take home 174.5 g of gold.
    With this map in spring, a shaft at A5 and a trough at B4 would have yielded
    589.6 g. You got 29% of that.
    Honest wages for a hard summer.
    """)
}

test "two troughs leave no nails for a shaft" {
  orders = "go d2, stake, build, down, stake, build, go d3, trench, stake, shaft, mine, "
    + "dig 38, help, home"
  told = play(1, orders).transcript()
  expect told.contains("""
    You have no nails left for a shaft.

    You can only mine where you've sunk a shaft.

    You dig for 38 days, and wash 43.8 g by hand. Day by day: 2.2 g, 2.1 g, 2.0 g,
    1.9 g, 1.9 g, 1.8 g, 1.7 g, 1.6 g, 1.6 g, 1.5 g, 1.5 g, 1.4 g, 1.3 g, 1.2 g,
    1.2 g, 1.1 g, 1.1 g, 1.1 g, 1.0 g, 1.0 g, 1.0 g, 918 mg, 866 mg, 856 mg,
    806 mg, 794 mg, 794 mg, 744 mg, 744 mg, 694 mg, 644 mg, 634 mg, 634 mg,
    534 mg, 534 mg, 522 mg, 472 mg, 472 mg.
    [Day 51 | at D3 | 4 meals | 0 stakes | nails for 0 troughs | pouch 47.6 g]
    """)

  expect told.contains("""
    The whole river    1,735.1 g    47.6 g    1,687.5 g

    You take home 47.6 g of gold.
    With this map in spring, a shaft at D3 and a trough at D2 would have yielded
    563.2 g. You got 8% of that.
    It will just about settle your bill at the store.
    """)
}

test "trenches on the last of the food" {
  orders = "go d2, stake, dig 45, trench, shaft, up, trench, go d1, trench, map"
  told = play(26, orders).transcript()
  expect told.contains("""
    You cut a trench across the hillside, and strike the mother lode!
    You pick 4.3 g out of the quartz.
    [Day 49 | at D2 | 7 meals | 2 stakes | nails for 2 troughs | pouch 50.6 g]

    Too few meals. You have food for 7 steps or pans, or 2 days of heavy work.
    """)

  expect told.contains("""
                         ╰@ D1 ──*~D2~─┬x[D3] Dipper
                                 +     │
                                       ╰─~E1~───(E2) Elk
    """)

  expect told.contains("""
    The whole river    2,215.3 g    50.6 g    2,164.6 g

    You take home 50.6 g of gold.
    With this map in spring, a shaft at D2 and a trough at A9 would have yielded
    633.0 g. You got 8% of that.
    It will just about settle your bill at the store.
    """)
}
