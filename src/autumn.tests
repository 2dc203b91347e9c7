test "autumn shows every vein, and fits in 80 columns" (seed: u32) {
  spring = Summer(seed)
  page = report(spring, spring)
  expect whole_river(spring).count("*") - 1 == spring.field.veins.size  // One is in the key.
  expect page.lines().all(line => line.char_count() < 80)
  expect page.contains("You take home 0 mg") and page.ends_with("blisters and a story.")
}

test "the ledger lists even a poor claim, and its total is the pouch" (seed: u32) {
  var summer = Summer(seed)
  ranked = richest_first(summer.field)
  poorest = ranked[ranked.size - 1]
  summer.perform(:pan(:head))
  summer = set_up_at(set_up_at(summer, poorest), ranked[0])
  summer.perform(:dig(5))

  table_text = ledger(summer)
  rows = table_text.lines()
  expect rows[1].starts_with("{summer.field.river.label(ranked[0])}#")
  expect rows[7].starts_with("{summer.field.river.label(poorest)}#")
  total = rows[9].words().list()
  expect total[5..7].join(" ") == weight(summer.you.pouch_mg())
}

test "hindsight spends the summer's food, and playing that way earns the best verdict" (seed: u32) {
  spring = Summer(seed)
  knowing = hindsight(spring)
  expect knowing.you.troughs.size == 2 and knowing.you.meals < 3
  page = report(spring, knowing)
  expect page.contains("100%") and page.ends_with("name it after you.")
}
