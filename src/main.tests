// These tests run the real main on a simulated machine.
import server/scenarios { CommandResult, becomes_true, run_command, start_command }
import ./helpers { Pick }
import ./model { Model, Ring }
import ./throws
import ./water { Bounce }

fn with_game(scene: fn()) { scenarios.run(main, autostart: false, scene) }

test "a random pond names the number that plays it again" with scenarios {
  with_game(() => {
    first = run_command("--level hard").stdout
    number = first.lines()[0].strip_prefix("Read the Ripples: hard pond ") else panic("no title")
    expect run_command("--level hard --pond {number}").stdout == first
  })
}

test "with no options, each run plays another easy pond" with scenarios {
  with_game(() => {
    openings = List.filled_by(3, _ => run_command("").stdout)
    expect openings.all(opening => opening.starts_with("Read the Ripples: easy pond "))
    expect Set.of(openings).size > 1
  })
}

test "a wrong option is refused" with scenarios {
  with_game(() => {
    for arguments in ["--level absurd", "--pond -1", "--pond 4294967296", "extra"] {
      result = run_command(arguments)
      expect result.exit_code == 2 and result.stdout == ""
    }
  })
}

test "answers each line as it's typed, and ends with the win" with scenarios {
  with_game(() => {
    game = start_command("--pond 3")
    expect becomes_true(1s, () => game.stdout().ends_with("Type help to learn how.\n"))
    game.type_text("throw u7:3 u13:2 u16:1\r\n")
    expect becomes_true(1s, () => game.stdout().ends_with("Unexplained: 47 cells.\n"))
    game.type_text("throw p10:3 j10:2 h10:1\n")
    expect game.wait_for_exit(1s) == 0
    expect game.stdout().ends_with("The pond is flat. You've read the ripples!\n")
  })
}

test "a win can't be undone" with scenarios {
  with_game(() => {
    win = "throw u7:3 u13:2 u16:1\nthrow p10:3 j10:2 h10:1\n"
    expect run_command("--pond 3", input: "{win}undo\n") == run_command("--pond 3", input: win)
  })
}

test "only giving up shows the hidden throws" with scenarios {
  with_game(() => {
    opening = run_command("--pond 3").stdout
    expect run_command("--pond 3", input: "\nquit\nhelp\n").stdout == opening
    expect run_command("--pond 3", input: "giveup\nhelp\n").stdout
      == opening
        + "These throws made the picture.\nThrow 1: p10:3 j10:2 h10:1\nThrow 2: u7:3 u13:2 u16:1\n"
  })
}

test "a line that isn't UTF-8 is refused like any other" with scenarios {
  with_game(() => {
    result = run_command("--pond 3", input: [0xff, '\n', 'l'])
    expect result.exit_code == 0
    expect result.stdout.contains("isn't a command") and result.stdout.contains("Unexplained")
  })
}

test "the pond is colored only on a terminal that wants it" with scenarios {
  with_game(() => {
    for (arguments, has_terminal, is_colored) in [
      ("--pond 3", true, true),
      ("--pond 3", false, false),
      ("NO_COLOR=1 --pond 3", true, false),
      ("NO_COLOR= --pond 3", true, true),
      ("TERM=dumb --pond 3", true, false),
    ] {
      game = start_command(arguments, has_terminal: has_terminal)
      game.type_text("quit\n")
      expect game.wait_for_exit(1s) == 0
      expect game.stdout().contains("\u{1b}[") == is_colored
    }
  })
}

// Steps are about a hidden stone or bounce, so that they often meet on a cell, and sometimes win.
type Slip = exact | too_wide | too_narrow | mirrored
type ThrowNumber = Int where 0 <= it <= 3
type Steps = List<Step> where it.size <= 24

type Step =
  | throw(stone: Pick, Slip)
  | join_marks(stone: Pick)
  | throw_all_but(bounce: Pick)
  | add(bounce: Pick, Slip)
  | add_mark(ThrowNumber, bounce: Pick)
  | mark(bounce: Pick, Slip)
  | mark_all
  | follow_pair(bounce: Pick, other: Pick, Slip)
  | follow_all_but(bounce: Pick)
  | follow_marks_but(bounce: Pick)
  | follow_throw(ThrowNumber)
  | split(ThrowNumber)
  | erase_mark(bounce: Pick)
  | erase_ring(bounce: Pick, Slip)
  | erase_throw(ThrowNumber)
  | undo
  | hint
  | look
  | centers
  | picture

fn slipped(ring: Ring, slip: Slip) -> Ring {
  match slip {
    :exact => ring
    :too_wide => Ring { ..ring, radius: ring.radius + 1 }
    :too_narrow => Ring { ..ring, radius: max(ring.radius - 1, 1) }
    :mirrored => Ring { ..ring, column: 23 - ring.column }
  }
}

fn rest_of_stone(stones: [List<Ring>], ring: Ring) -> List<Ring> {
  stones.filter(stone => stone.has(ring))[0].filter(each => each != ring)
}

// Returns the line to type, and what should be printed for it.
fn take_step(edit plain: Model, stones: [List<Ring>], step: Step) -> (Text, Text) {
  bounces = stones.flat_map(stone => stone)
  match step {
    :throw(pick, slip) => {
      rings = stones[pick % stones.size].map(ring => slipped(ring, slip))
      ("throw {model.names(rings)}", plain.throw(rings))
    }
    :join_marks(pick) => {
      cells = stones[pick % stones.size].map(ring => ring.cell())
      ("throw {cells.join(" ")}", plain.join_marks(cells))
    }
    :throw_all_but(pick) => {
      rings = rest_of_stone(stones, bounces[pick % bounces.size])
      ("throw {model.names(rings)}", plain.throw(rings))
    }
    :add(pick, slip) => {
      // This goes for the throw that lacks just that bounce, if there is one.
      bounce = bounces[pick % bounces.size]
      number = 1 + (plain.thrown.find(rest_of_stone(stones, bounce)) else 0)
      ring = slipped(bounce, slip)
      ("add {number} {ring.name()}", plain.add(number, [ring]))
    }
    :add_mark(number, pick) => {
      cell = bounces[pick % bounces.size].cell()
      ("add {number} {cell}", plain.add_marks(number, [cell]))
    }
    :mark(pick, slip) => {
      ring = slipped(bounces[pick % bounces.size], slip)
      ("mark {ring.name()}", plain.mark([ring]))
    }
    :mark_all => ("mark {model.names(bounces)}", plain.mark(bounces))
    :follow_pair(pick, other, slip) => {
      rings = [bounces[pick % bounces.size], slipped(bounces[other % bounces.size], slip)]
      ("follow {model.names(rings)}", plain.follow(rings))
    }
    :follow_all_but(pick) => {
      rings = rest_of_stone(stones, bounces[pick % bounces.size]).reversed()
      ("follow {model.names(rings)}", plain.follow(rings))
    }
    :follow_marks_but(pick) => {
      cells = rest_of_stone(stones, bounces[pick % bounces.size]).map(ring => ring.cell())
      ("follow {cells.join(" ")}", plain.follow_marks(cells))
    }
    :follow_throw(number) => ("follow {number}", plain.follow_throw(number))
    :split(number) => ("split {number}", plain.split(number))
    :erase_mark(pick) => {
      cell = bounces[pick % bounces.size].cell()
      ("erase {cell}", plain.erase_mark(cell))
    }
    :erase_ring(pick, slip) => {
      ring = slipped(bounces[pick % bounces.size], slip)
      ("erase {ring.name()}", plain.erase_ring(ring))
    }
    :erase_throw(number) => ("erase {number}", plain.erase_throw(number))
    :undo => ("undo", plain.undo())
    :hint => ("hint", plain.hint())
    :look => ("look", plain.look())
    :centers => ("centers", plain.centers())
    :picture => ("picture", model.picture(bounces) + "The picture as it was at the start.\n")
  }
}

fn as_ring(bounce: Bounce) -> Ring {
  Ring { column: bounce.cell.column, row: bounce.cell.row, radius: bounce.radius }
}

fn expect_same_as_model(level: Level, number: u32, steps: [Step]) {
  stones =
    ponds.generate(level, number).hidden.map(throw => throw.bounces.map(bounce => as_ring(bounce)))

  var plain = Model { hidden: stones.flat_map(stone => stone), max_radius: level.max_radius }
  var typed = ""
  var expected = "Read the Ripples: {level.name} pond {number}\n"
    + "{stones.size} stones bounced {plain.hidden.size} times and sank. "
    + "No ring's radius is above {level.max_radius}.\n"
    + model.picture(plain.hidden)
    + "Find the throws that made these ripples. Type help to learn how.\n"
  for step in steps {
    (line, answer) = take_step(edit plain, stones, step)
    typed += "{line}\n"
    expected += answer
    if plain.is_won() { break }
  }

  expect run_command("--level {level.name} --pond {number}", input: typed)
    == CommandResult { stdout: expected }
}

test "a game with every kind of step prints what the model does" with scenarios {
  // Hard pond 42 has a stone of four bounces beside three of three.
  with_game(() => expect_same_as_model(:hard, 42, [
    :throw(0, :exact),
    :throw(1, :too_wide),
    :throw(2, :mirrored),
    :throw(0, :too_narrow),
    :hint,
    :picture,
    :follow_pair(2, 0, :exact),
    :follow_all_but(5),
    :follow_marks_but(5),
    :follow_throw(3),
    :centers,
    :join_marks(3),
    :mark_all,
    :hint,
    :erase_throw(2),
    :hint,
    :erase_throw(3),
    :erase_throw(2),
    :hint,
    :mark(4, :too_narrow),
    :hint,
    :join_marks(1),
    :erase_ring(4, :exact),
    :erase_ring(4, :too_narrow),
    :erase_ring(4, :too_narrow),
    :undo,
    :erase_mark(4),
    :hint,
    :erase_mark(4),
    :look,
    :throw(1, :exact),
    :split(3),
    :split(1),
    :undo,
    :split(1),
    :join_marks(0),
    :centers,
    :join_marks(2),
    :join_marks(3),
  ]))
}

test "hints around a wrong guess print what the model does" with scenarios {
  with_game(() => expect_same_as_model(:easy, 3, [
    :mark(0, :too_wide),
    :hint,
    :erase_mark(0),
    :hint,
    :throw(1, :too_wide),
    :hint,
    :hint,
    :hint,
    :erase_throw(1),
    :hint,
    :hint,
    :hint,
  ]))
}

test "a throw that's built bit by bit prints what the model does" with scenarios {
  with_game(
    () => for bounce in 0..4 {
      expect_same_as_model(:hard, 42, [
        :add(bounce, :exact),
        :follow_all_but(bounce),
        :throw_all_but(bounce),
        :follow_throw(1),
        :throw(1, :exact),
        :add_mark(1, bounce),
        :add(bounce, :mirrored),
        :add(bounce, :too_wide),
        :hint,
        :mark_all,
        :add_mark(2, bounce),
        :add_mark(1, bounce),
        :hint,
        :split(1),
        :follow_marks_but(bounce),
        :hint,
        :undo,
        :undo,
        :undo,
        :undo,
        :hint,
      ])
    }
  )
}

test "any game prints what the model does" (level: Level, number: u32, steps: Steps)
    with scenarios {
  set_time_limit(120s)
  with_game(() => expect_same_as_model(level, number, steps))
}

test "undoing all of any game prints what the model does" (level: Level, number: u32, steps: Steps)
    with scenarios {
  set_time_limit(120s)
  undos = List.filled(steps.size + 1, Step.undo)
  with_game(() => expect_same_as_model(level, number, steps + undos + [:hint]))
}

test "following any two bounces prints what the model does" (level: Level, pair: [Bounce; 2])
    with scenarios {
  hidden = throws.all_bounces(ponds.generate(level, 3).hidden).map(bounce => as_ring(bounce))
  rings = pair.map(bounce => as_ring(bounce))
  expected = Model { hidden, max_radius: level.max_radius }.follow(rings)
  with_game(() => {
    result = run_command("--level {level.name} --pond 3", input: "follow {model.names(rings)}")
    expect result.stdout.ends_with("Type help to learn how.\n{expected}")
  })
}

test "a sample ring of any radius is drawn as the model draws it" with scenarios {
  with_game(() => {
    opening = run_command("--pond 3").stdout
    for radius in 1..=9 {
      ring = model.picture([Ring { column: 11, row: 7, radius }])
      expect run_command("--pond 3", input: "ring {radius}\n").stdout
        == "{opening}{ring}The ring l8:{radius} alone.\n"
    }
  })
}
