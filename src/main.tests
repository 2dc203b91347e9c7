// How a summer starts, reads its input and ends. These run the real main on a simulated machine.
import server/scenarios { becomes_true, run_command, start_command }
import ./helpers

fn with_game(scene: fn()) { scenarios.run(main, autostart: false, scene) }

test "a summer ends by going home, by eating the last meal, or with the input" with scenarios {
  input = each("home\npan\n", "go a3\nstake\ndig 49\npan\n", "", "\n  \r\nlook")
  with_game(() => {
    ran = run_command("--seed 7", input: input)
    expect ran.exit_code == 0 and ran.stderr == "" and ran.stdout.ends_with("\n")
    expect ran.stdout.count("You take home") == 1 and not ran.stdout.contains("You swirl")
  })
}

test "the last meal ends the summer before it can be undone" with scenarios {
  lines = "go a5\nstake\nbuild\ndig 44\ngo a2\nundo\ngo a1\n"
  with_game(() => {
    ran = run_command("--seed 0", input: "{lines}undo\n")
    expect ran == run_command("--seed 0", input: lines)
    expect ran.stdout.contains("[Day 52 | at A2 | 1 meal |")
    expect ran.stdout.count("You think better of it.") == 1
    expect ran.stdout.contains("It's time to go home.\n\nAUTUMN\n")
  })
}

test "a shaft that eats the last meal ends the summer, and no more is read" with scenarios {
  with_game(() => {
    ran = run_command("--seed 0", input: "go g1\ntrench\nstake\ndig 44\nshaft\nundo\nlook\n")
    expect ran.exit_code == 0 and ran.stdout.contains("""
      [Day 49 | at G1 | 9 meals | 2 stakes | nails for 2 troughs | pouch 53.6 g]

      After 3 days of blasting and timbering, your shaft is down to the ore.
      That was the last of your provisions. It's time to go home.

      AUTUMN
      """)
    expect ran.stdout.contains("You take home 53.6 g of gold.")
  })
}

test "nothing is printed but the opening, the answers and the ending" with scenarios {
  orders = "f4, pan, dig, stake, dig 2, dance, map, home"
  told = helpers.play(7, orders).transcript()
  with_game(() => {
    expect run_command("--seed 7", input: orders.replace(", ", "\n")).stdout
      == "{narration.opening(7)}\n\n{narration.help()}\n\n{Game(7).look()}\n\n{told}\n"
  })
}

test "a summer of short forms is printed just as it is with the long ones" with scenarios {
  with_game(() => {
    short =
      run_command("--seed 7", input: "u\ngo up\nu\ngo down\nd\np\np tail\nl\nm\nn\nquit\npan\n")
    long = "up\nup\nup\ndown\ndown\npan\npan tail\nlook\nmap\nnotes\nhome\n"
    expect short.exit_code == 0 and short == run_command("--seed 7", input: long)

    statuses = short.stdout.lines().filter(line => line.starts_with("[Day "))
    expect statuses.map(line => line.split_text(" | ").list()[1..3].join(", ")) == [
      "at A1, 150 meals",
      "at A2, 149 meals",
      "at A3, 148 meals",
      "at A4, 147 meals",
      "at A3, 146 meals",
      "at A2, 145 meals",
      "at A2, 144 meals",
      "at A2, 143 meals",
      "at A2, 143 meals",
      "at A2, 143 meals",
    ]
    expect short.stdout.contains("\n         235f ")
    expect short.stdout.contains("""
      A2    gravel bar  132 mg fine  -       338 mg fine  -

      You load the mule and turn for home.

      AUTUMN
      """)
  })
}

test "mistakes get advice, and blank lines, spaces and capitals are passed over" with scenarios {
  input = "go\ngo z9\ngo a1 a2\npan 3\npan head tail\ndig 0\ndig -1\ndig 1.5\ndig 5 days\n"
    + "stake a2\n\n   \nF4\n  PAN   Middle \np\np\np\nnotes\nhome\n"
  advice = "Go where? Name a site on the map, as in: go B2\n\n".repeat(3)
    + "Pan the head, the middle or the tail of the gravel, or just type pan.\n\n"
    + "That's no order I know. Type help for the list.\n\n"
    + "Dig for how many days? Give a number that a summer can hold, as in: dig 5\n\n".repeat(3)
    + "That's no order I know. Type help for the list.\n\n".repeat(2)
  with_game(() => {
    ran = run_command("--seed 7", input: input)
    expect ran.exit_code == 0 and ran.stdout.contains("pouch 0 mg]\n\n{advice}F4, on the Fox.")
    expect ran.stdout.contains("pouch 0 mg]\n\nYou swirl gravel from the middle ")
    expect ran.stdout.contains("""
      [Day 7 | at F4 | 137 meals | 3 stakes | nails for 2 troughs | pouch 5.3 g]

      The latest pan from each patch:
      Site  Ground     Head           Middle        Tail           Dug
      F4    slow bend  1926 mg rough  336 mg rough  1132 mg rough  -
      """)
  })
}

test "lines may end in CR LF, and the last needn't end at all" with scenarios {
  input = "go a5\r\ntrench\r\nstake\r\nshaft\r\nmine 20\r\ngo b4\r\nstake\r\ndig 10\r\nlook"
  with_game(() => {
    ran = run_command("--seed 15", input: input)
    expect ran == run_command("--seed 15", input: input.replace("\r", "") + "\n")
    expect ran.exit_code == 0 and ran.stdout.contains("""
        Down: B3 (gravel bar)
      [Day 41 | at B4 | 36 meals | 1 stake | nails for 1 trough | pouch 406.9 g]

      AUTUMN
      """)
    expect ran.stdout.contains("589.6 g. You got 69% of that.\nA good season.")
  })
}

test "each line is answered before the next is typed" with scenarios {
  with_game(() => {
    process = start_command("", has_terminal: true)
    process.type_text("pan\n")
    expect becomes_true(1s, () => process.terminal_output().contains("149 meals"))
    process.type_bytes([0xff, '\n'])
    expect becomes_true(1s, () => process.terminal_output().contains("no order I know"))
    process.type_text("home\n")
    expect process.wait_for_exit(1s) == 0
  })
}

test "a seed that's out of range is refused" with scenarios {
  seed = each("-1", "4294967296", "gold")
  with_game(() => {
    ran = run_command("--seed {seed}")
    expect ran.exit_code == 2 and ran.stdout == "" and ran.stderr.contains("seed")
  })
}
