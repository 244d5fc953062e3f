// Marking and throwing, up to the win.
import ../drawing { Figure }
import ../games { Game }
import ../helpers { answers, game_hiding, parse_bounces, play_lines, sample_game }
import ../notation
import ../ponds { Level }
import ../session { respond }
import ../throws
import ../water { Surface }

// How much of a stone the player has thrown. The rest of it is marked.
type Portion = nothing | all_but_first | all_but_last | whole

test "each throw leaves less to explain, and the last one wins" {
  var game = sample_game()
  first = respond(edit game, "throw u7:3 u13:2 u16:1")
  expect first.figure
    == Figure.heights(game_hiding([parse_bounces("p10:3 j10:2 h10:1")]).pond.picture)
  expect first.text == "Throw 1: u7:3 u13:2 u16:1\nUnexplained: 47 cells."
  expect first.outcome == :continues
  expect respond(edit game, "throw p10:3 j10:2 h10:1").outcome == :won
}

test "README.md's example wins as it says" {
  lines = "mark p10:3;mark j10:2 h10:1;throw p10 j10 h10;hint;throw u7 u13:2 u16:1"
  printed = answers(:easy, 3, lines)
  expect printed.contains("\nHint: a stone bounced at u7:3.")
  expect printed.ends_with("\nThe pond is flat. You've read the ripples!")
}

test "a wrong throw adds ripples, and erasing it can win" {
  var game = sample_game()
  play_lines(edit game, "throw a1:3 d1:2 e1:1")
  play_lines(edit game, "throw u7:3 u13:2 u16:1")
  expect respond(edit game, "throw p10:3 j10:2 h10:1").outcome == :continues
  expect respond(edit game, "picture").figure == Figure.heights(game.pond.picture)
  expect respond(edit game, "erase 1").outcome == :won
}

test "four throws win a pond that hides three" {
  lines = "throw i7:5 n7:4 q7:2;throw t6:5 m13:2 k15:1;throw l14:4 q9:3 s7:1;mark p10:4 a1:2;"
    + "throw p10 u5:2 v4:1"
  expect answers(:medium, 265, lines) == """
    Throw 1: i7:5 n7:4 q7:2
    Unexplained: 144 cells.
    Throw 1: i7:5 n7:4 q7:2
    Throw 2: t6:5 m13:2 k15:1
    Unexplained: 93 cells.
    Throw 1: i7:5 n7:4 q7:2
    Throw 2: t6:5 m13:2 k15:1
    Throw 3: l14:4 q9:3 s7:1
    Unexplained: 68 cells.
    Throw 1: i7:5 n7:4 q7:2
    Throw 2: t6:5 m13:2 k15:1
    Throw 3: l14:4 q9:3 s7:1
    Marks: p10:4 a1:2
    Unexplained: 27 cells.
    Throw 1: i7:5 n7:4 q7:2
    Throw 2: t6:5 m13:2 k15:1
    Throw 3: l14:4 q9:3 s7:1
    Throw 4: p10:4 u5:2 v4:1
    The pond is flat. You've read the ripples!
    """
}

test "marks explain ripples, but only throws win" {
  var game = sample_game()
  marked = respond(edit game, "mark h10:1 j10:2 p10:3 u7:3 u13:2 u16:1")
  expect marked.figure == Figure.heights(Surface.of([])) and marked.outcome == :continues
  expect marked.text
    == "Marks: p10:3 u7:3 j10:2 u13:2 h10:1 u16:1\n"
      + "Every ripple is explained. To finish, join your marks into throws."

  joined = respond(edit game, "throw p10 j10 h10")
  expect joined.figure == Figure.heights(Surface.of([])) and joined.outcome == :continues
  expect joined.text.starts_with("Throw 1: p10:3 j10:2 h10:1\nMarks: u7:3 u13:2 u16:1\n")
  expect respond(edit game, "throw u7 u13 u16").outcome == :won
}

test "a mark gives way to a new mark or a throw on its cell" {
  var game = sample_game()
  play_lines(edit game, "mark u7:5 a1:1")
  expect respond(edit game, "mark u7:4").text.starts_with("Marks: u7:4 a1:1\n")
  expect respond(edit game, "throw u7:3 u13:2 u16:1").text.contains("\nMarks: a1:1\n")
  expect respond(edit game, "erase a1").text == "Throw 1: u7:3 u13:2 u16:1\nUnexplained: 47 cells."
}

test "a forgotten mark doesn't spoil the win" {
  var game = sample_game()
  play_lines(edit game, "mark a1:4")
  play_lines(edit game, "throw u7:3 u13:2 u16:1")
  last = respond(edit game, "throw p10:3 j10:2 h10:1")
  expect last.outcome == :won and last.figure == Figure.heights(Surface.of([]))
}

test "a player whose last mark belongs on a throw is told to add it" {
  var game = game_hiding([parse_bounces("s7:6 s11:3 s14:2 s15:1")])
  play_lines(edit game, "throw s7:6 s11:3 s14:2")
  expect respond(edit game, "mark s15:1").text
    == "Throw 1: s7:6 s11:3 s14:2\nMarks: s15:1\n"
      + "Every ripple is explained. To finish, join your marks into throws.\n"
      + "If a mark belongs in one of your throws, use add. To regroup a throw, use split."
}

test "once every ripple is explained, doing as the game says wins" (
  level: Level,
  number: u32,
  portions: [Portion; 4],
  regroups: Bool,
) {
  pond = ponds.generate(level, number)
  var game = Game.new(pond)
  play_lines(edit game, "mark {notation.bounce_names(throws.all_bounces(pond.hidden))}")
  for i, stone in pond.hidden {
    bounces = match portions[i] {
      :nothing => continue
      :all_but_first => stone.bounces[1..]
      :all_but_last => stone.bounces[..stone.bounces.size - 1]
      :whole => stone.bounces[..]
    }

    if bounces.size >= 3 {
      play_lines(edit game, "throw {notation.bounce_names(bounces)}", allowing: :won)
    }
  }

  // The player only changes a throw if they're told that they may have to.
  may_change = respond(edit game, "look").text.contains("use add. To regroup a throw, use split.")
  for stone in pond.hidden {
    marked = stone.bounces.filter(bounce => game.marks.has(bounce))
    if marked.is_empty() { continue }
    begun = game.thrown.find_where(throw => stone.bounces.has(throw.bounces[0]))
    if may_change and begun is some(at) {
      if not regroups {
        play_lines(edit game, "add {at + 1} {notation.bounce_names(marked)}", allowing: :won)
        continue
      }

      play_lines(edit game, "split {at + 1}")
    }

    play_lines(edit game, "throw {notation.bounce_names(stone.bounces)}", allowing: :won)
  }

  expect game.is_won()
}
