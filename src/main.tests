// These tests run the real main on a simulated machine.
import server/scenarios { becomes_true, run_command, start_command }

fn with_game(scene: fn()) { scenarios.run(main, autostart: false, scene) }

test "a random pond names the number that plays it again" with scenarios {
  with_game(() => {
    first = run_command("--level hard").stdout
    number = first.lines()[0].strip_prefix("Read the Ripples: hard pond ") else panic("no title")
    expect run_command("--level hard --pond {number}").stdout == first
  })
}

test "a wrong option is refused" with scenarios {
  with_game(() => {
    for arguments in ["--level absurd", "--pond -1", "--pond 4294967296", "extra"] {
      result = run_command(arguments)
      expect result.exit_code == 2 and result.stdout == ""
    }
  })
}

test "answers each line as it's typed, and ends with the win" with scenarios {
  with_game(() => {
    game = start_command("--pond 3")
    expect becomes_true(1s, () => game.stdout().ends_with("Type help to learn how.\n"))
    game.type_text("throw u7:3 u13:2 u16:1\r\n")
    expect becomes_true(1s, () => game.stdout().ends_with("Unexplained: 47 cells.\n"))
    game.type_text("throw p10:3 j10:2 h10:1\n")
    expect game.wait_for_exit(1s) == 0
    expect game.stdout().ends_with("The pond is flat. You've read the ripples!\n")
  })
}

test "only giving up shows the hidden throws" with scenarios {
  with_game(() => {
    opening = run_command("--pond 3").stdout
    expect run_command("--pond 3", input: "\nquit\nhelp\n").stdout == opening
    expect run_command("--pond 3", input: "giveup\nhelp\n").stdout
      == opening
        + "These throws made the picture.\nThrow 1: p10:3 j10:2 h10:1\nThrow 2: u7:3 u13:2 u16:1\n"
  })
}

test "a line that isn't UTF-8 is refused like any other" with scenarios {
  with_game(() => {
    result = run_command("--pond 3", input: [0xff, '\n', 'l'])
    expect result.exit_code == 0
    expect result.stdout.contains("isn't a command") and result.stdout.contains("Unexplained")
  })
}

test "the pond is colored only on a terminal that wants it" with scenarios {
  with_game(() => {
    for (arguments, has_terminal, is_colored) in [
      ("--pond 3", true, true),
      ("--pond 3", false, false),
      ("NO_COLOR=1 --pond 3", true, false),
      ("TERM=dumb --pond 3", true, false),
    ] {
      game = start_command(arguments, has_terminal: has_terminal)
      game.type_text("quit\n")
      expect game.wait_for_exit(1s) == 0
      expect game.stdout().contains("\u{1b}[") == is_colored
    }
  })
}
