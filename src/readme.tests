// That the example in README.md runs as it's shown.
import ./helpers { play }

const readme: [u8] = embed "../README.md"

test "the example's command gets the answers and the autumn that are shown" {
  orders = "go f3, pan, trench, up, trench, stake, shaft, mine 10, map"
  expect readme.contains("printf '{orders.replace(", ", "\\n")}\\nhome\\n' | tmp/main --seed 7\n")

  played = play(7, orders)
  var shown = List<Text>()
  for at, order in orders.split_text(", ").list() { shown.push("> {order}\n{played.answers[at]}") }
  expect readme.contains("```text\n{shown.join("\n\n")}\n```")

  autumn = played.game.ending()
  reckoning = autumn.split_text("\n\n").first_where(part => part.starts_with("You take"))
    else panic("autumn has a reckoning")
  expect readme.contains("```text\n{reckoning}\n```")
}
