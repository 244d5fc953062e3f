import ./helpers { answers, drawn, game_hiding, parse_bounces, play_lines, sample_game }
import ./ponds

test "each throw leaves less to explain, and the last one wins" {
  var game = sample_game()
  first = respond(edit game, "throw u7:3 u13:2 u16:1")
  expect first.picture
    == Picture.heights(game_hiding([parse_bounces("p10:3 j10:2 h10:1")]).pond.picture)
  expect first.text == "Throw 1: u7:3 u13:2 u16:1\nUnexplained: 47 cells."
  expect first.outcome == :continues
  expect respond(edit game, "throw p10:3 j10:2 h10:1").outcome == :won
}

test "a wrong throw adds ripples, and erasing it can win" {
  var game = sample_game()
  play_lines(edit game, "throw a1:3 d1:2 e1:1")
  play_lines(edit game, "throw u7:3 u13:2 u16:1")
  expect respond(edit game, "throw p10:3 j10:2 h10:1").outcome == :continues
  expect respond(edit game, "picture").picture == Picture.heights(game.pond.picture)
  expect respond(edit game, "erase 1").outcome == :won
}

test "marks explain ripples, but only throws win" {
  var game = sample_game()
  marked = respond(edit game, "mark h10:1 j10:2 p10:3 u7:3 u13:2 u16:1")
  expect marked.picture == Picture.heights(Surface.of([])) and marked.outcome == :continues
  expect marked.text
    == "Marks: p10:3 u7:3 j10:2 u13:2 h10:1 u16:1\n"
      + "Every ripple is explained. To finish, join your marks into throws."

  joined = respond(edit game, "throw p10 j10 h10")
  expect joined.picture == Picture.heights(Surface.of([])) and joined.outcome == :continues
  expect joined.text.starts_with("Throw 1: p10:3 j10:2 h10:1\nMarks: u7:3 u13:2 u16:1\n")
  expect respond(edit game, "throw u7 u13 u16").outcome == :won
}

test "a player whose last mark belongs on a throw is told to add it" {
  var game = game_hiding([parse_bounces("s7:6 s11:3 s14:2 s15:1")])
  play_lines(edit game, "throw s7:6 s11:3 s14:2")
  expect respond(edit game, "mark s15:1").text
    == "Throw 1: s7:6 s11:3 s14:2\nMarks: s15:1\n"
      + "Every ripple is explained. To finish, join your marks into throws.\n"
      + "If a mark belongs in one of your throws, use add. To regroup a throw, use split."
}

// How much of a stone the player has thrown. The rest of it is marked.
type Portion = nothing | all_but_first | all_but_last | whole

test "once every ripple is explained, doing as the game says wins" (
  level: ponds.Level,
  number: u32,
  portions: [Portion; 4],
  regroups: Bool,
) {
  pond = ponds.generate(level, number)
  var game = Game.new(pond)
  play_lines(edit game, "mark {notation.bounce_names(throws.all_bounces(pond.hidden))}")
  for i, stone in pond.hidden {
    bounces = match portions[i] {
      :nothing => continue
      :all_but_first => stone.bounces[1..]
      :all_but_last => stone.bounces[..stone.bounces.size - 1]
      :whole => stone.bounces[..]
    }

    if bounces.size >= 3 {
      play_lines(edit game, "throw {notation.bounce_names(bounces)}", allowing: :won)
    }
  }

  // The player only changes a throw if they're told that they may have to.
  may_change = respond(edit game, "look").text.contains("use add. To regroup a throw, use split.")
  for stone in pond.hidden {
    marked = stone.bounces.filter(bounce => game.marks.has(bounce))
    if marked.is_empty() { continue }
    begun = game.thrown.find_where(throw => stone.bounces.has(throw.bounces[0]))
    if may_change and begun is some(at) {
      if not regroups {
        play_lines(edit game, "add {at + 1} {notation.bounce_names(marked)}", allowing: :won)
        continue
      }

      play_lines(edit game, "split {at + 1}")
    }

    play_lines(edit game, "throw {notation.bounce_names(stone.bounces)}", allowing: :won)
  }

  expect game.is_won()
}

test "a mark gives way to a new mark or a throw on its cell" {
  var game = sample_game()
  play_lines(edit game, "mark u7:5 a1:1")
  expect respond(edit game, "mark u7:4").text.starts_with("Marks: u7:4 a1:1\n")
  expect respond(edit game, "throw u7:3 u13:2 u16:1").text.contains("\nMarks: a1:1\n")
  expect respond(edit game, "erase a1").text == "Throw 1: u7:3 u13:2 u16:1\nUnexplained: 47 cells."
}

test "a forgotten mark doesn't spoil the win" {
  var game = sample_game()
  play_lines(edit game, "mark a1:4")
  play_lines(edit game, "throw u7:3 u13:2 u16:1")
  last = respond(edit game, "throw p10:3 j10:2 h10:1")
  expect last.outcome == :won and last.picture == Picture.heights(Surface.of([]))
}

test "centers shows a mark's radius, or else the lowest throw number, above the lines of look" {
  var game = sample_game()
  play_lines(edit game, "throw p10:3 j10:2 h10:1;throw p10:3 j10:2 g10:1;mark j10:4 c3:2")
  reply = respond(edit game, "centers")
  expect drawn(reply).lines()[10]
    == "10  .  .  .  .  .  . #2 #1  .  4  .  .  .  .  . #1  .  .  .  .  .  .  .  .  10"
  expect reply.text == respond(edit game, "look").text
}

test "centers widens its columns only for a throw number that shows" {
  var game = sample_game()
  for _ in 0..10 { play_lines(edit game, "throw a1:3 d1:2 e1:1") }
  expect drawn(respond(edit game, "c")).contains("\n 1 #1  .  . #1 #1  .  .")
  play_lines(edit game, "throw a1:3 d1:2 f1:1")
  expect drawn(respond(edit game, "c")).contains("\n 1  #1   .   .  #1  #1 #11   .")
}

test "follow lists what fits, finds no bounce and says what's wrong with a line" {
  lines = "follow j10:2 p10:3;hint;f p10 j10:3;follow p10;follow p10 j10;follow 1;f j10:3 p10"
  expect answers(:easy, 3, lines) == """
    One more bounce could join p10:3 j10:2.
    Before: x10:4 w10:4
    After: i10:1 h10:1 g10:1 f10:1 e10:1
    Hint: a stone bounced at p10:3. It's marked for you.
    Marks: p10:3
    Unexplained: 70 cells.
    No single bounce makes a throw with p10:3 j10:3.
    Write it like this: follow c3 h3:3
    j10 needs a radius, as in j10:3.
    You have no throw 1.
    No single bounce makes a throw with j10:3 p10:3.
    """
}

test "follow groups the cells, each with its range of radii" {
  lines = "mark n6:4 j8:3;follow n6 j8;follow s7:6 s15:1;follow s7:6 s11:3 s15:1;follow j4:4 p4:2"
  expect answers(:hard, 42, lines) == """
    Marks: n6:4 j8:3
    Unexplained: 178 cells.
    One more bounce could join n6:4 j8:3.
    Before: x1:5-6 v2:5-6 t3:5-6
    After: h9:1-2
    One more bounce could join s7:6 s15:1.
    Between: s12:2-5 s13:2-5 s14:2-5
    One more bounce could join s7:6 s11:3 s15:1.
    Between: s14:2
    One more bounce could join j4:4 p4:2.
    Before: a4:5-6 b4:5-6 c4:5-6
    Between: n4:3 o4:3
    After: q4:1 r4:1 s4:1 t4:1 u4:1
    """
}

test "bounces that fit in different gaps share one line" {
  expect answers(:hard, 42, "follow a1:6 j1:3 m1:1")
    == "One more bounce could join a1:6 j1:3 m1:1.\nBetween: f1:4-5 l1:2"
}

test "a throw is followed by its number, before and after a bounce is added" {
  lines = "throw s11:3 s14:2 s15:1;throw e12:3 j7:2 n3:1;follow 1;mark s7:6;add 1 s7;follow 1"
  expect answers(:hard, 42, lines) == """
    Throw 1: s11:3 s14:2 s15:1
    Unexplained: 179 cells.
    Throw 1: s11:3 s14:2 s15:1
    Throw 2: e12:3 j7:2 n3:1
    Unexplained: 160 cells.
    One more bounce could join s11:3 s14:2 s15:1.
    Before: s1:4-6 s2:4-6 s3:4-6 s4:4-6 s5:4-6 s6:4-6 s7:4-6
    Throw 1: s11:3 s14:2 s15:1
    Throw 2: e12:3 j7:2 n3:1
    Marks: s7:6
    Unexplained: 111 cells.
    Throw 1: s7:6 s11:3 s14:2 s15:1
    Throw 2: e12:3 j7:2 n3:1
    Unexplained: 111 cells.
    No single bounce makes a throw with s7:6 s11:3 s14:2 s15:1.
    """
}

test "follow flags its cells on the leftover pond, and draws nothing if nothing fits" {
  var game = Game.new(ponds.generate(:hard, 42))
  play_lines(edit game, "mark n6:4 j8:3")
  expect drawn(respond(edit game, "follow j4:4 p4:2")).lines()[4]
    == " 4 ?. ?+ ?+ +2  . +2  -  . -2*+2  .  .  +?+2 ?. *. ?. ?. ?. ?. ?.  .  -  +  4"
  expect respond(edit game, "follow j4:4 p4:4")
    == Reply { text: "No single bounce makes a throw with j4:4 p4:4." }
}

test "follow lists a stone's missing bounce, and says the same on any pond of the level" (
  level: ponds.Level,
  number: u32,
  other_number: u32,
) {
  pond = ponds.generate(level, number)
  var game = Game.new(pond), other = Game.new(ponds.generate(level, other_number))
  for missing in pond.hidden[0].bounces {
    line = "follow {notation.bounce_names(pond.hidden[0].bounces.filter(each => each != missing))}"
    reply = respond(edit game, line)
    expect reply.picture is some(:trail(_, trail)) and trail.fitting.has(missing)
    expect respond(edit other, line).text == reply.text
  }
}

test "a refusal says what was wrong" {
  (line, text) = each(
    ("throw a1:3 d1:2", "A throw needs at least 3 bounces."),
    ("throw a1:3 d1:2 e2:1", "A stone travels straight, but this one turns at d1."),
    ("throw a1:3 d1:2 d1:1", "A stone moves on, so it can't bounce twice at d1."),
    ("throw a1:3 d1:2 g1:1", "The hop to g1 has to be shorter than the one before."),
    ("throw a1:3 d1:3 e1:1", "The ring at d1 has to be narrower than the one before."),
    ("throw a1:3 d17:2 e1:1", "\"d17\" isn't a cell. They run from a1 to x16."),
    ("throw a1:3 d1 e1:1", "d1 needs a radius, as in d1:3."),
    ("ring 10", "\"10\" isn't a radius. It can be 1 to 9."),
    ("ring", "Write it like this: ring 4"),
    ("split", "Write it like this: split 1"),
    ("centers 1", "Write it like this: centers"),
    ("mark a1:3 d1", "d1 needs a radius, as in d1:3."),
    ("erase c3", "You have no mark at c3. To erase a throw, give its number."),
    ("erase 1", "You have no throw 1."),
    ("undo", "There's nothing to undo."),
    ("\u{1b}[2j", "\"\u{fffd}[2j\" isn't a command. Type help for the list."),
  )

  var game = sample_game()
  expect respond(edit game, line) == Reply { text, outcome: :refused }
}

test "no line crashes the game" (verb: commands.Verb, rest: Text) {
  var game = sample_game()
  expect respond(edit game, "{verb.name} {rest}").outcome != :won
  expect respond(edit game, rest).outcome != :won
}

test "the help lists every command, and the game goes on" {
  var game = sample_game()
  reply = respond(edit game, "help")
  expect reply.outcome == :continues
  for verb in commands.Verb.all { expect reply.text.contains("\n  {verb.name} ") }
}

test "the help fits an 80-column terminal" {
  var game = sample_game()
  expect respond(edit game, "help").text.lines().all(line => line.size < 80)
}
