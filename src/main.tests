// These tests run the real main on a simulated machine.
import server/scenarios { run_command }

fn with_game(scene: fn()) { scenarios.run(main, autostart: false, scene) }

test "a random pond names the number that plays it again" with scenarios {
  with_game(() => {
    first = run_command("--level hard").stdout
    number = first.lines()[0].strip_prefix("Read the Ripples: hard pond ") else panic("no title")
    expect run_command("--level hard --pond {number}").stdout == first
  })
}

test "a wrong option is refused" with scenarios {
  with_game(() => {
    for arguments in ["--level absurd", "--pond -1", "--pond 4294967296", "extra"] {
      result = run_command(arguments)
      expect result.exit_code == 2 and result.stdout == ""
    }
  })
}
