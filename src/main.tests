// How a summer starts, reads its input and ends. These run the real main on a simulated machine.
import server/scenarios { becomes_true, run_command, start_command }
import ./helpers

fn with_game(scene: fn()) { scenarios.run(main, autostart: false, scene) }

test "a summer ends by going home, by eating the last meal, or with the input" with scenarios {
  input = each("home\npan\n", "go a3\nstake\ndig 49\npan\n", "", "\n  \r\nlook")
  with_game(() => {
    ran = run_command("--seed 7", input: input)
    expect ran.exit_code == 0 and ran.stderr == "" and ran.stdout.ends_with("\n")
    expect ran.stdout.count("You take home") == 1 and not ran.stdout.contains("You swirl")
  })
}

test "the last meal ends the summer before it can be undone" with scenarios {
  lines = "go a5\nstake\nbuild\ndig 44\ngo a2\nundo\ngo a1\n"
  with_game(() => {
    ran = run_command("--seed 0", input: "{lines}undo\n")
    expect ran == run_command("--seed 0", input: lines)
    expect ran.stdout.contains("[Day 52 | at A2 | 1 meal |")
    expect ran.stdout.count("You think better of it.") == 1
    expect ran.stdout.contains("It's time to go home.\n\nAUTUMN\n")
  })
}

test "nothing is printed but the opening, the answers and the ending" with scenarios {
  orders = "f4, pan, dig, stake, dig 2, dance, map, home"
  told = helpers.play(7, orders).transcript()
  with_game(() => {
    expect run_command("--seed 7", input: orders.replace(", ", "\n")).stdout
      == "{narration.opening(7)}\n\n{narration.help()}\n\n{Game(7).look()}\n\n{told}\n"
  })
}

test "a summer of short forms is printed just as it is with the long ones" with scenarios {
  with_game(() => {
    short =
      run_command("--seed 7", input: "u\ngo up\nu\ngo down\nd\np\np tail\nl\nm\nn\nquit\npan\n")
    long = "up\nup\nup\ndown\ndown\npan\npan tail\nlook\nmap\nnotes\nhome\n"
    expect short.exit_code == 0 and short == run_command("--seed 7", input: long)

    statuses = short.stdout.lines().filter(line => line.starts_with("[Day "))
    expect statuses.map(line => line.split_text(" | ").list()[1..3].join(", ")) == [
      "at A1, 150 meals",
      "at A2, 149 meals",
      "at A3, 148 meals",
      "at A4, 147 meals",
      "at A3, 146 meals",
      "at A2, 145 meals",
      "at A2, 144 meals",
      "at A2, 143 meals",
      "at A2, 143 meals",
      "at A2, 143 meals",
    ]
    expect short.stdout.contains("\n         235f ")
    expect short.stdout.contains("""
      A2    gravel bar  132 mg fine  -       338 mg fine  -

      You load the mule and turn for home.

      AUTUMN
      """)
  })
}

test "each line is answered before the next is typed" with scenarios {
  with_game(() => {
    process = start_command("", has_terminal: true)
    process.type_text("pan\n")
    expect becomes_true(1s, () => process.terminal_output().contains("149 meals"))
    process.type_bytes([0xff, '\n'])
    expect becomes_true(1s, () => process.terminal_output().contains("no order I know"))
    process.type_text("home\n")
    expect process.wait_for_exit(1s) == 0
  })
}

test "a seed that's out of range is refused" with scenarios {
  seed = each("-1", "4294967296", "gold")
  with_game(() => { expect run_command("--seed {seed}").exit_code == 2 })
}
