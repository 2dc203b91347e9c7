// Cutting trenches, sinking shafts and mining, as the player sees them.
import ./game { Game, summer_of }
import ./helpers { marks_at, play }

test "a trench tells what it found, and so does arriving or looking there later" {
  (site, found, recalled) = each(
    ("f3", ". Barren rock: there's no vein at F3.", "found barren rock"),
    (
      "g2",
      ", and strike a lesser vein!\nYou pick 2.0 g out of the quartz.",
      "struck a lesser vein",
    ),
    (
      "f4",
      ", and strike the mother lode!\nYou pick 4.0 g out of the quartz.",
      "struck the mother lode",
    ),
  )
  trenched = play(7, "{site}, trench").last_answer()
  expect trenched.starts_with("You cut a trench across the hillside{found}\n[")
  expect not play(7, "{site}, trench, down").last_answer().contains("trench")
  for answer in [
    play(7, "{site}, trench, look").last_answer(),
    play(7, "{site}, trench, down, {site}").last_answer(),
  ] {
    expect answer.replace("\n", " ").contains(". Your trench {recalled}.   Up:")
  }
}

test "a trench strikes a vein exactly where autumn shows one, and of the same kind" (seed: u32) {
  spring = Game(seed)
  page = spring.ending()
  for site in summer_of(spring).field.river.sites {
    var game = copy spring
    _ = game.answer(site.label())
    answer = game.answer("trench")
    expect answer.contains("Barren rock") == (marks_at(site.label(), page).pin is none)
    for kind in ["mother lode", "lesser vein"] {
      expect answer.contains("{kind}!") == page.contains("\n{site.label()}  {kind} ")
    }
  }
}

test "trenches on the last of the food" {
  orders = "go d2, stake, dig 45, trench, shaft, up, trench, go d1, trench, map"
  told = play(26, orders).transcript()
  expect told.contains("""
    You cut a trench across the hillside, and strike the mother lode!
    You pick 4.3 g out of the quartz.
    [Day 49 | at D2 | 7 meals | 2 stakes | nails for 2 troughs | pouch 50.6 g]

    Too few meals. You have food for 7 steps or pans, or 2 days of heavy work.
    """)

  expect told.contains("""
                         ╰@ D1 ──*~D2~─┬x[D3] Dipper
                                 +     │
                                       ╰─~E1~───(E2) Elk
    """)

  expect told.contains("""
    The whole river    2,215.3 g    50.6 g    2,164.6 g

    You take home 50.6 g of gold.
    With this map in spring, a shaft at D2 and a trough at A9 would have yielded
    633.0 g. You got 8% of that.
    It will just about settle your bill at the store.
    """)
}

test "shafts and troughs share the nails" {
  one_shaft = "f4, trench, stake, shaft"
  expect play(7, one_shaft).last_answer() == """
    After 3 days of blasting and timbering, your shaft is down to the ore.
    [Day 10 | at F4 | 128 meals | 2 stakes | nails for 1 trough | pouch 4.0 g]
    """

  both = "{one_shaft}, {each("build", "g2, trench, stake, shaft")}"
  expect play(7, both).last_answer().contains("| nails for 0 troughs |")
  expect play(7, "{both}, a9, trench, stake, shaft").last_answer()
    == "You have no nails left for a shaft."
  expect play(7, "{both}, a9, stake, build").last_answer()
    == "You have no nails left for another trough."
}

test "mining is reported as a dig is, and a trough makes no difference to it" {
  sunk = "f4, trench, stake, shaft, {each("look", "build")}"
  one_day = play(7, "{sunk}, mine").last_answer()
  expect one_day.starts_with("You mine for 1 day, and crush 40.5 g from the ore.\n[")
  expect play(7, "{sunk}, mine, mine 4").last_answer().starts_with("""
    You mine for 4 days, and crush 125.5 g from the ore. Day by day: 36.5 g,
    32.8 g, 29.5 g, 26.6 g.
    [
    """)
}

test "a barren trench, and then a shaft at the mother lode" {
  orders = "go f3, pan, trench, look, up, pan, trench, stake, shaft, mine, mine 4, look, "
    + "map, down, map, notes, home"
  told = play(7, orders).transcript()
  expect told.contains("""
                         │                    ╰─ F1 ───~F2~─┬x[F3]──@(F4) Fox
                         │                                  │ 322r  +1986r
                         │                                  ╰─~G1~───[G2] Grouse
                         │
                         ╰─[C1]───[C2]─── C3  Crow

    Water runs left.  (A1) slow bend   [A1] ledge   ~A1~ rapids   A1 gravel bar
    @ you   + claim   # trough   120r: 120 mg a pan, r rough, w worn, f fine
    * a vein that you struck   x barren rock
    [Day 17 | at F4 | 108 meals | 2 stakes | nails for 1 trough | pouch 172.4 g]
    """)

  expect told.contains("""
    The latest pan from each patch:
    Site  Ground         Head           Middle  Tail  Dug
    F3    bedrock ledge  322 mg rough   -       -     -
    F4+   slow bend      1986 mg rough  -       -     -

    Your trenches:
    Site  Found        Picked  Mined
    F3    barren rock  -       -
    F4+   mother lode  4.0 g   166.0 g
    """)

  expect told.contains("""
    * vein   + claim   # trough   40g: the gold in its gravel in spring

    The mother lode was at F4. Lesser veins: A9, D5, G2.

    Site               In spring  You took  Still there
    F4+ mother lode      409.6 g   170.1 g      239.5 g
    A9  lesser vein      224.0 g      0 mg      224.0 g
    D5  lesser vein      204.8 g      0 mg      204.8 g
    G2  lesser vein      204.8 g      0 mg      204.8 g
    F4+ slow bend        351.5 g     1.9 g      349.5 g
    A4  slow bend        297.7 g      0 mg      297.7 g
    A9  bedrock ledge    295.6 g      0 mg      295.6 g
    F3  bedrock ledge    267.4 g    322 mg      267.1 g
    G2  bedrock ledge    264.3 g      0 mg      264.3 g
    A3  slow bend        149.1 g      0 mg      149.1 g
    Everywhere else      665.3 g      0 mg      665.3 g
    The whole river    3,334.4 g   172.4 g    3,162.0 g

    You take home 172.4 g of gold.
    With this map in spring, a shaft at F4 and a trough at F4 would have yielded
    684.2 g. You got 25% of that.
    Honest wages for a hard summer.
    """)
}

test "a shaft and a trough on one claim" {
  orders = "go f4, pan, trench, stake, shaft, build, mine 2, dig 2, pan, mine, dig, look, "
    + "go g2, trench, stake, shaft, build, dig, notes, map, home"
  told = play(7, orders).transcript()
  expect told.contains("""
    You have no nails left for a shaft.

    You have no nails left for another trough.

    You dig for 1 day, and wash 10.5 g by hand.
    [Day 24 | at G2 | 88 meals | 1 stake | nails for 0 troughs | pouch 243.7 g]

    The latest pan from each patch:
    Site  Ground         Head           Middle        Tail  Dug
    F4#   slow bend      1986 mg rough  224 mg rough  -     115.0 g
    G2+   bedrock ledge  -              -             -     10.5 g

    Your trenches:
    Site  Found        Picked  Mined
    F4#   mother lode  4.0 g   109.9 g
    G2+   lesser vein  2.0 g   -
    """)

  expect told.contains("""
    Site               In spring  You took  Still there
    F4# mother lode      409.6 g   113.9 g      295.6 g
    A9  lesser vein      224.0 g      0 mg      224.0 g
    D5  lesser vein      204.8 g      0 mg      204.8 g
    G2+ lesser vein      204.8 g     2.0 g      202.8 g
    F4# slow bend        351.5 g   117.2 g      234.2 g
    A4  slow bend        297.7 g      0 mg      297.7 g
    A9  bedrock ledge    295.6 g      0 mg      295.6 g
    F3  bedrock ledge    267.4 g      0 mg      267.4 g
    G2+ bedrock ledge    264.3 g    10.5 g      253.7 g
    A3  slow bend        149.1 g      0 mg      149.1 g
    Everywhere else      665.3 g      0 mg      665.3 g
    The whole river    3,334.4 g   243.7 g    3,090.6 g

    You take home 243.7 g of gold.
    With this map in spring, a shaft at F4 and a trough at F4 would have yielded
    684.2 g. You got 35% of that.
    Honest wages for a hard summer.
    """)
}

test "two shafts, each with its own vein" {
  orders = "go b4, trench, notes, stake, shaft, mine 3, go a5, trench, stake, shaft, mine 3, "
    + "go b4, mine, build, notes, home"
  told = play(15, orders).transcript()
  expect told.contains("""
    You mine for 1 day, and crush 16.1 g from the ore.
    [Day 26 | at B4 | 85 meals | 1 stake | nails for 0 troughs | pouch 174.5 g]

    You have no nails left for another trough.

    The latest pan from each patch:
    Site  Ground         Head  Middle  Tail  Dug
    A5+   rapids         -     -       -     -
    B4+   bedrock ledge  -     -       -     -

    Your trenches:
    Site  Found        Picked  Mined
    A5+   mother lode  3.4 g   92.6 g
    B4+   lesser vein  2.2 g   76.2 g
    """)

  expect told.contains("""
    Site               In spring  You took  Still there
    A5+ mother lode      345.6 g    96.1 g      249.5 g
    B4+ lesser vein      224.0 g    78.4 g      145.6 g
    C1  lesser vein      115.2 g      0 mg      115.2 g
    F2  lesser vein      134.4 g      0 mg      134.4 g
    B4+ bedrock ledge    310.2 g      0 mg      310.2 g
    A4  gravel bar       193.4 g      0 mg      193.4 g
    F2  bedrock ledge    188.6 g      0 mg      188.6 g
    A1  bedrock ledge     99.2 g      0 mg       99.2 g
    B3  gravel bar        73.7 g      0 mg       73.7 g
    A2  gravel bar        59.7 g      0 mg       59.7 g
    A5+ rapids            51.6 g      0 mg       51.6 g
    Everywhere else      161.2 g      0 mg      161.2 g
    The whole river    1,957.1 g   174.5 g    1,782.6 g

    You take home 174.5 g of gold.
    With this map in spring, a shaft at A5 and a trough at B4 would have yielded
    589.6 g. You got 29% of that.
    Honest wages for a hard summer.
    """)
}

test "the longest spell of mining leaves one meal, and is final" {
  orders = "go a5, trench, stake, shaft, mine 45, mine 44, undo, mine, notes, home"
  told = play(15, orders).transcript()
  expect told.contains("""
    Too few meals. You have food for 133 steps or pans, or 44 days of heavy work.

    You mine for 44 days, and crush 338.5 g from the ore. Day by day: 34.2 g,
    30.7 g, 27.7 g, 24.9 g, 22.4 g, 20.2 g, 18.1 g, 16.3 g, 14.7 g, 13.2 g,
    11.9 g, 10.7 g, 9.6 g, 8.7 g, 7.8 g, 7.0 g, 6.3 g, 5.7 g, 5.1 g, 4.6 g, 4.1 g,
    3.7 g, 3.3 g, 3.0 g, 2.7 g, 2.4 g, 2.2 g, 2.0 g, 1.8 g, 1.6 g, 1.4 g, 1.3 g,
    1.1 g, 1.0 g, 950 mg, 850 mg, 750 mg, 700 mg, 650 mg, 550 mg, 500 mg, 450 mg,
    400 mg, 350 mg.
    [Day 51 | at A5 | 1 meal | 2 stakes | nails for 1 trough | pouch 342.0 g]

    There's nothing to undo. You can take back only your last piece of work, and
    never a pan, a trench, a dig or mining.

    Too few meals. You have food for 1 step or pan, or 0 days of heavy work.
    """)
  expect told.contains("\nA5+   mother lode  3.4 g   338.5 g\n")
  expect told.contains("\nA5+ mother lode      345.6 g   342.0 g        3.6 g\n")
}
