import ./helpers { Pick, answers, drawn, game_hiding, parse_bounces, play_lines, sample_game }
import ./ponds

test "each throw leaves less to explain, and the last one wins" {
  var game = sample_game()
  first = respond(edit game, "throw u7:3 u13:2 u16:1")
  expect first.picture
    == Picture.heights(game_hiding([parse_bounces("p10:3 j10:2 h10:1")]).pond.picture)
  expect first.text == "Throw 1: u7:3 u13:2 u16:1\nUnexplained: 47 cells."
  expect first.outcome == :continues
  expect respond(edit game, "throw p10:3 j10:2 h10:1").outcome == :won
}

test "a wrong throw adds ripples, and erasing it can win" {
  var game = sample_game()
  play_lines(edit game, "throw a1:3 d1:2 e1:1")
  play_lines(edit game, "throw u7:3 u13:2 u16:1")
  expect respond(edit game, "throw p10:3 j10:2 h10:1").outcome == :continues
  expect respond(edit game, "picture").picture == Picture.heights(game.pond.picture)
  expect respond(edit game, "erase 1").outcome == :won
}

test "a throw is erased by its number, and the later ones move up" {
  var game = sample_game()
  for row in 1..=3 { play_lines(edit game, "throw a{row}:3 d{row}:2 e{row}:1") }
  expect respond(edit game, "erase 2").text
    .starts_with("Throw 1: a1:3 d1:2 e1:1\nThrow 2: a3:3 d3:2 e3:1\nUnexplained")
}

test "marks explain ripples, but only throws win" {
  var game = sample_game()
  marked = respond(edit game, "mark h10:1 j10:2 p10:3 u7:3 u13:2 u16:1")
  expect marked.picture == Picture.heights(Surface.of([])) and marked.outcome == :continues
  expect marked.text
    == "Marks: p10:3 u7:3 j10:2 u13:2 h10:1 u16:1\n"
      + "Every ripple is explained. To finish, join your marks into throws."

  joined = respond(edit game, "throw p10 j10 h10")
  expect joined.picture == Picture.heights(Surface.of([])) and joined.outcome == :continues
  expect joined.text.starts_with("Throw 1: p10:3 j10:2 h10:1\nMarks: u7:3 u13:2 u16:1\n")
  expect respond(edit game, "throw u7 u13 u16").outcome == :won
}

test "a player whose last mark belongs on a throw is told to add it" {
  var game = game_hiding([parse_bounces("s7:6 s11:3 s14:2 s15:1")])
  play_lines(edit game, "throw s7:6 s11:3 s14:2")
  expect respond(edit game, "mark s15:1").text
    == "Throw 1: s7:6 s11:3 s14:2\nMarks: s15:1\n"
      + "Every ripple is explained. To finish, join your marks into throws.\n"
      + "If a mark belongs in one of your throws, use add. To regroup a throw, use split."
}

// How much of a stone the player has thrown. The rest of it is marked.
type Portion = nothing | all_but_first | all_but_last | whole

test "once every ripple is explained, doing as the game says wins" (
  level: ponds.Level,
  number: u32,
  portions: [Portion; 4],
  regroups: Bool,
) {
  pond = ponds.generate(level, number)
  var game = Game.new(pond)
  play_lines(edit game, "mark {notation.bounce_names(throws.all_bounces(pond.hidden))}")
  for i, stone in pond.hidden {
    bounces = match portions[i] {
      :nothing => continue
      :all_but_first => stone.bounces[1..]
      :all_but_last => stone.bounces[..stone.bounces.size - 1]
      :whole => stone.bounces[..]
    }

    if bounces.size >= 3 {
      play_lines(edit game, "throw {notation.bounce_names(bounces)}", allowing: :won)
    }
  }

  // The player only changes a throw if they're told that they may have to.
  may_change = respond(edit game, "look").text.contains("use add. To regroup a throw, use split.")
  for stone in pond.hidden {
    marked = stone.bounces.filter(bounce => game.marks.has(bounce))
    if marked.is_empty() { continue }
    begun = game.thrown.find_where(throw => stone.bounces.has(throw.bounces[0]))
    if may_change and begun is some(at) {
      if not regroups {
        play_lines(edit game, "add {at + 1} {notation.bounce_names(marked)}", allowing: :won)
        continue
      }

      play_lines(edit game, "split {at + 1}")
    }

    play_lines(edit game, "throw {notation.bounce_names(stone.bounces)}", allowing: :won)
  }

  expect game.is_won()
}

test "a mark gives way to a new mark or a throw on its cell" {
  var game = sample_game()
  play_lines(edit game, "mark u7:5 a1:1")
  expect respond(edit game, "mark u7:4").text.starts_with("Marks: u7:4 a1:1\n")
  expect respond(edit game, "throw u7:3 u13:2 u16:1").text.contains("\nMarks: a1:1\n")
  expect respond(edit game, "erase a1").text == "Throw 1: u7:3 u13:2 u16:1\nUnexplained: 47 cells."
}

test "a forgotten mark doesn't spoil the win" {
  var game = sample_game()
  play_lines(edit game, "mark a1:4")
  play_lines(edit game, "throw u7:3 u13:2 u16:1")
  last = respond(edit game, "throw p10:3 j10:2 h10:1")
  expect last.outcome == :won and last.picture == Picture.heights(Surface.of([]))
}

test "hints mark the bounces one at a time, widest first, and then run out" {
  var game = sample_game()
  for name in ["p10:3", "u7:3", "j10:2", "u13:2", "h10:1", "u16:1"] {
    expect respond(edit game, "hint").text.starts_with("Hint: a stone bounced at {name}.")
  }

  expect game.leftover().is_flat()
  expect respond(edit game, "hint")
    == Reply { text: "Hint: you've found every bounce. Each belongs in exactly one throw." }
}

test "a hint skips a bounce that was found in any way" {
  lines = each(
    "mark p10:3",
    "mark p10:3;erase p10",
    "mark p10:3;mark p10:2;erase p10",
    "mark p10:3 p10:4;erase p10",
    "mark p10:3;throw p10:4 p14:2 p15:1;erase 1",
    "throw p10:3 p14:2 p15:1",
    "throw p10:3 p14:2 p15:1;erase 1",
    "throw p10:3 p14:2 p15:1;split 1;erase p10",
    "throw p10:4 p14:2 p15:1;mark p10:3;split 1;erase p10",
    "throw p1:5 p7:4 p11:1;add 1 p10:3;erase 1",
    "hint;erase p10",
    "mark p10:3;undo",
    "throw p10:3 p14:2 p15:1;undo",
    "throw p1:5 p7:4 p11:1;add 1 p10:3;undo",
    "hint;undo",
  )

  var game = sample_game()
  play_lines(edit game, lines)
  expect respond(edit game, "hint").text.starts_with("Hint: a stone bounced at u7:3.")
}

test "a hint skips a bounce while a ring of the wrong size is on its cell" {
  var game = sample_game()
  play_lines(edit game, each("mark p10:5", "throw p10:4 p14:2 p15:1"))
  expect respond(edit game, "hint").text.starts_with("Hint: a stone bounced at u7:3.")
}

test "a ring of the wrong size that was erased doesn't keep its bounce from being revealed" {
  lines = each(
    "mark p10:4;erase p10",
    "mark p10:2;erase p10",
    "mark p10:4;undo",
    "throw p10:4 p14:2 p15:1;erase 1",
  )

  var game = sample_game()
  play_lines(edit game, lines)
  expect respond(edit game, "hint").text
    == "Hint: a stone bounced at p10:3. It's marked for you.\nMarks: p10:3\nUnexplained: 70 cells."
}

// The hint once every bounce is found and no ring is wrong.
fn last_hint(missing: Int) -> Text {
  so_many_are = match missing {
    0 => return "Hint: you've found every bounce. Each belongs in exactly one throw."
    1 => "1 is"
    else => "{missing} are"
  }

  """
    Hint: you've found every bounce, but {so_many_are} no longer on the pond.
    Look again at the rings that you erased, replaced or undid.
    """
}

test "with nothing left to reveal, a hint points at the player's mistake" {
  (line, text) = each(
    ("mark a1:2", "Hint: no stone bounced under your ring a1:2."),
    ("mark j10:4", "Hint: your ring j10:4 is too wide."),
    ("throw p10:3 j10:2 i10:1", "Hint: no stone bounced under your ring i10:1."),
    ("mark j10:1", "Hint: your ring j10:1 is too narrow."),
    ("undo", last_hint(6)),
    ("erase j10", last_hint(1)),
  )

  var game = sample_game()
  play_lines(edit game, "mark p10:3 j10:2 h10:1 u7:3 u13:2 u16:1")
  play_lines(edit game, line)
  expect respond(edit game, "hint") == Reply { text }
}

test "with nothing left to reveal, a hint points at a ring that was placed twice" {
  lines = each(
    "throw p10 j10 h10;throw p10:3 j10:2 h10:1",
    "throw p10 j10 h10;mark p10:3",
    "throw p10 j10 h10;mark p10:3;erase u7",
  )

  var game = sample_game()
  play_lines(edit game, "mark p10:3 j10:2 h10:1 u7:3 u13:2 u16:1")
  play_lines(edit game, lines)
  expect respond(edit game, "hint")
    == Reply { text: "Hint: your ring p10:3 is on the pond more than once." }
}

test "a guess that was too wide and is erased leaves its bounce to be revealed" {
  expect answers(:easy, 3, "mark p10:4;erase p10;hint") == """
    Marks: p10:4
    Unexplained: 106 cells.
    Unexplained: 96 cells.
    Hint: a stone bounced at p10:3. It's marked for you.
    Marks: p10:3
    Unexplained: 70 cells.
    """
}

test "a wrong ring doesn't undo a bounce that was found" {
  expect answers(:easy, 3, "mark p10:3;mark p10:2;erase p10;hint") == """
    Marks: p10:3
    Unexplained: 70 cells.
    Marks: p10:2
    Unexplained: 104 cells.
    Unexplained: 96 cells.
    Hint: a stone bounced at u7:3. It's marked for you.
    Marks: u7:3
    Unexplained: 70 cells.
    """
}

test "a wrong ring is called too wide, and its bounce is revealed once it's erased" {
  expect answers(:easy, 3, "mark p10:4 j10:2 h10:1 u7:3 u13:2 u16:1;hint;erase p10;hint;hint")
    == """
      Marks: p10:4 u7:3 j10:2 u13:2 h10:1 u16:1
      Unexplained: 60 cells.
      Hint: your ring p10:4 is too wide.
      Marks: u7:3 j10:2 u13:2 h10:1 u16:1
      Unexplained: 28 cells.
      Hint: a stone bounced at p10:3. It's marked for you.
      Marks: u7:3 p10:3 j10:2 u13:2 h10:1 u16:1
      Every ripple is explained. To finish, join your marks into throws.
      Hint: you've found every bounce. Each belongs in exactly one throw.
      """
}

test "a ring that's replaced on its own line has still found its bounce" {
  expect answers(:easy, 3, "mark p10:3 p10:4 j10:2 h10:1 u7:3 u13:2 u16:1;erase p10;hint") == """
    Marks: p10:4 u7:3 j10:2 u13:2 h10:1 u16:1
    Unexplained: 60 cells.
    Marks: u7:3 j10:2 u13:2 h10:1 u16:1
    Unexplained: 28 cells.
    Hint: you've found every bounce, but 1 is no longer on the pond.
    Look again at the rings that you erased, replaced or undid.
    """
}

test "a throw finds only the bounces whose radii it has right" {
  expect answers(:easy, 3, "throw p10:4 j10:2 h10:1;hint;erase 1;hint;hint") == """
    Throw 1: p10:4 j10:2 h10:1
    Unexplained: 93 cells.
    Hint: a stone bounced at u7:3. It's marked for you.
    Throw 1: p10:4 j10:2 h10:1
    Marks: u7:3
    Unexplained: 76 cells.
    Marks: u7:3
    Unexplained: 70 cells.
    Hint: a stone bounced at p10:3. It's marked for you.
    Marks: u7:3 p10:3
    Unexplained: 42 cells.
    Hint: a stone bounced at u13:2. It's marked for you.
    Marks: u7:3 p10:3 u13:2
    Unexplained: 25 cells.
    """
}

test "a refused throw finds nothing" {
  expect answers(:easy, 3, "throw p10:3 j10:2;hint") == """
    A throw needs at least 3 bounces.
    Hint: a stone bounced at p10:3. It's marked for you.
    Marks: p10:3
    Unexplained: 70 cells.
    """
}

test "the widest bounce waits until its cell is free" {
  expect answers(:hard, 42, "mark s7:5;hint;erase s7;hint") == """
    Marks: s7:5
    Unexplained: 219 cells.
    Hint: a stone bounced at n6:4. It's marked for you.
    Marks: s7:5 n6:4
    Unexplained: 206 cells.
    Marks: n6:4
    Unexplained: 178 cells.
    Hint: a stone bounced at s7:6. It's marked for you.
    Marks: s7:6 n6:4
    Unexplained: 144 cells.
    """
}

test "a split throw becomes marks, in place of those on its cells, and later throws move up" {
  var game = sample_game()
  play_lines(edit game, "throw p10:3 j10:2 h10:1;throw u7:4 u13:2 u16:1;mark j10:4 c3:2")
  expect respond(edit game, "split 3") == Reply { text: "You have no throw 3.", outcome: :refused }
  expect respond(edit game, "split 1").text
    == "Throw 1: u7:4 u13:2 u16:1\nMarks: p10:3 c3:2 j10:2 h10:1\nUnexplained: 75 cells."
}

test "splitting a surplus throw wins, and leaves no marks" {
  var game = sample_game()
  for path in ["p10:3 j10:2 h10:1", "p10:3 j10:2 g10:1", "u7:3 u13:2 u16:1"] {
    play_lines(edit game, "throw {path}")
  }

  last = respond(edit game, "s 2")
  expect last.outcome == :won and last.picture == Picture.heights(Surface.of([]))
  expect last.text == """
    Throw 1: p10:3 j10:2 h10:1
    Throw 2: u7:3 u13:2 u16:1
    The pond is flat. You've read the ripples!
    """
}

test "an add is judged as a throw is, widest first" {
  lines = "throw h5:5 m5:4 p5:3;mark r6:2;add 1 r6;add 1 s5:2;add 1 r5:3;add 2 r5;add 1 r5;add 1;"
    + "add 1 r5:2 a5:9"
  expect answers(:easy, 3, lines) == """
    Throw 1: h5:5 m5:4 p5:3
    Unexplained: 171 cells.
    Throw 1: h5:5 m5:4 p5:3
    Marks: r6:2
    Unexplained: 168 cells.
    A stone travels straight, but this one turns at p5.
    The hop to s5 has to be shorter than the one before.
    The ring at r5 has to be narrower than the one before.
    You have no throw 2.
    r5 needs a radius, as in r5:3.
    Write it like this: add 1 c3:5
    Throw 1: a5:9 h5:5 m5:4 p5:3 r5:2
    Marks: r6:2
    Unexplained: 180 cells.
    """
}

test "a refused add reports its first fault, with equally wide rings as typed" {
  (line, text) = each(
    ("add 2 r5 z5", "\"z5\" isn't a cell. They run from a1 to x16."),
    ("add 2 r5 q5:0", "\"0\" isn't a radius. It can be 1 to 9."),
    ("add 0 r5:2", "You have no throw 0."),
    ("add 1 a1:1 r5", "r5 needs a radius, as in r5:3."),
    ("add 1 r5:2 s5:2", "The ring at s5 has to be narrower than the one before."),
    ("add 1 s5:2 r5:2", "The hop to s5 has to be shorter than the one before."),
    ("add 1 p5:3", "A stone moves on, so it can't bounce twice at p5."),
  )

  var game = sample_game()
  play_lines(edit game, "throw h5:5 m5:4 p5:3")
  expect respond(edit game, line) == Reply { text, outcome: :refused }
}

test "an add replaces only the marks on the added cells, and its throw keeps its number" {
  var game = sample_game()
  play_lines(edit game, "throw h5:5 m5:4 p5:3;throw a1:3 d1:2 e1:1;mark r5:7 s5:1 m5:6 c3:2")
  expect respond(edit game, "add 1 s5 r5:2").text
    .starts_with("Throw 1: h5:5 m5:4 p5:3 r5:2 s5:1\nThrow 2: a1:3 d1:2 e1:1\nMarks: m5:6 c3:2\n")
}

test "adding the last bounce wins, and leaves no marks" {
  var game = Game.new(ponds.generate(:hard, 42))
  for path in ["s7:6 s14:2 s15:1", "e12:3 j7:2 n3:1", "n6:4 j8:3 h9:2", "d8:4 g5:3 h4:2"] {
    play_lines(edit game, "throw {path}")
  }

  play_lines(edit game, each("mark s11:3", "mark s11:3 a1:4"))
  last = respond(edit game, "a 1 s11")
  expect last.outcome == :won
  expect last.text == """
    Throw 1: s7:6 s11:3 s14:2 s15:1
    Throw 2: e12:3 j7:2 n3:1
    Throw 3: n6:4 j8:3 h9:2
    Throw 4: d8:4 g5:3 h4:2
    The pond is flat. You've read the ripples!
    """
}

test "a bounce that was added stays found after its throw is erased" {
  expect answers(:hard, 42, "throw s11:3 s14:2 s15:1;add 1 s7:6;erase 1;hint") == """
    Throw 1: s11:3 s14:2 s15:1
    Unexplained: 179 cells.
    Throw 1: s7:6 s11:3 s14:2 s15:1
    Unexplained: 130 cells.
    Unexplained: 196 cells.
    Hint: a stone bounced at n6:4. It's marked for you.
    Marks: n6:4
    Unexplained: 178 cells.
    """
}

test "centers shows a mark's radius, or else the lowest throw number, above the lines of look" {
  var game = sample_game()
  play_lines(edit game, "throw p10:3 j10:2 h10:1;throw p10:3 j10:2 g10:1;mark j10:4 c3:2")
  reply = respond(edit game, "centers")
  expect drawn(reply).lines()[10]
    == "10  .  .  .  .  .  . #2 #1  .  4  .  .  .  .  . #1  .  .  .  .  .  .  .  .  10"
  expect reply.text == respond(edit game, "look").text
}

test "centers widens its columns only for a throw number that shows" {
  var game = sample_game()
  for _ in 0..10 { play_lines(edit game, "throw a1:3 d1:2 e1:1") }
  expect drawn(respond(edit game, "c")).contains("\n 1 #1  .  . #1 #1  .  .")
  play_lines(edit game, "throw a1:3 d1:2 f1:1")
  expect drawn(respond(edit game, "c")).contains("\n 1  #1   .   .  #1  #1 #11   .")
}

test "follow lists what fits, finds no bounce and says what's wrong with a line" {
  lines = "follow j10:2 p10:3;hint;f p10 j10:3;follow p10;follow p10 j10;follow 1;f j10:3 p10"
  expect answers(:easy, 3, lines) == """
    One more bounce could join p10:3 j10:2.
    Before: x10:4 w10:4
    After: i10:1 h10:1 g10:1 f10:1 e10:1
    Hint: a stone bounced at p10:3. It's marked for you.
    Marks: p10:3
    Unexplained: 70 cells.
    No single bounce makes a throw with p10:3 j10:3.
    Write it like this: follow c3 h3:3
    j10 needs a radius, as in j10:3.
    You have no throw 1.
    No single bounce makes a throw with j10:3 p10:3.
    """
}

test "follow groups the cells, each with its range of radii" {
  lines = "mark n6:4 j8:3;follow n6 j8;follow s7:6 s15:1;follow s7:6 s11:3 s15:1;follow j4:4 p4:2"
  expect answers(:hard, 42, lines) == """
    Marks: n6:4 j8:3
    Unexplained: 178 cells.
    One more bounce could join n6:4 j8:3.
    Before: x1:5-6 v2:5-6 t3:5-6
    After: h9:1-2
    One more bounce could join s7:6 s15:1.
    Between: s12:2-5 s13:2-5 s14:2-5
    One more bounce could join s7:6 s11:3 s15:1.
    Between: s14:2
    One more bounce could join j4:4 p4:2.
    Before: a4:5-6 b4:5-6 c4:5-6
    Between: n4:3 o4:3
    After: q4:1 r4:1 s4:1 t4:1 u4:1
    """
}

test "bounces that fit in different gaps share one line" {
  expect answers(:hard, 42, "follow a1:6 j1:3 m1:1")
    == "One more bounce could join a1:6 j1:3 m1:1.\nBetween: f1:4-5 l1:2"
}

test "a throw is followed by its number, before and after a bounce is added" {
  lines = "throw s11:3 s14:2 s15:1;throw e12:3 j7:2 n3:1;follow 1;mark s7:6;add 1 s7;follow 1"
  expect answers(:hard, 42, lines) == """
    Throw 1: s11:3 s14:2 s15:1
    Unexplained: 179 cells.
    Throw 1: s11:3 s14:2 s15:1
    Throw 2: e12:3 j7:2 n3:1
    Unexplained: 160 cells.
    One more bounce could join s11:3 s14:2 s15:1.
    Before: s1:4-6 s2:4-6 s3:4-6 s4:4-6 s5:4-6 s6:4-6 s7:4-6
    Throw 1: s11:3 s14:2 s15:1
    Throw 2: e12:3 j7:2 n3:1
    Marks: s7:6
    Unexplained: 111 cells.
    Throw 1: s7:6 s11:3 s14:2 s15:1
    Throw 2: e12:3 j7:2 n3:1
    Unexplained: 111 cells.
    No single bounce makes a throw with s7:6 s11:3 s14:2 s15:1.
    """
}

test "follow flags its cells on the leftover pond, and draws nothing if nothing fits" {
  var game = Game.new(ponds.generate(:hard, 42))
  play_lines(edit game, "mark n6:4 j8:3")
  expect drawn(respond(edit game, "follow j4:4 p4:2")).lines()[4]
    == " 4 ?. ?+ ?+ +2  . +2  -  . -2*+2  .  .  +?+2 ?. *. ?. ?. ?. ?. ?.  .  -  +  4"
  expect respond(edit game, "follow j4:4 p4:4")
    == Reply { text: "No single bounce makes a throw with j4:4 p4:4." }
}

test "follow lists a stone's missing bounce, and says the same on any pond of the level" (
  level: ponds.Level,
  number: u32,
  other_number: u32,
) {
  pond = ponds.generate(level, number)
  var game = Game.new(pond), other = Game.new(ponds.generate(level, other_number))
  for missing in pond.hidden[0].bounces {
    line = "follow {notation.bounce_names(pond.hidden[0].bounces.filter(each => each != missing))}"
    reply = respond(edit game, line)
    expect reply.picture is some(:trail(_, trail)) and trail.fitting.has(missing)
    expect respond(edit other, line).text == reply.text
  }
}

test "undo is refused with anything after it, or with no move left" {
  lines = "undo;undo 1;mark p10:3 j10:2;undo mark;U;undo"
  expect answers(:easy, 3, lines) == """
    There's nothing to undo.
    Write it like this: undo
    Marks: p10:3 j10:2
    Unexplained: 60 cells.
    Write it like this: undo
    Took back your last mark.
    Unexplained: 96 cells.
    There's nothing to undo.
    """
}

test "an undo brings back replaced and erased marks, and counts a mark that changed nothing" {
  lines = "mark c3:2;mark c3:4 e5:1;mark e5:1;undo;undo;erase c3;undo"
  expect answers(:easy, 3, lines) == """
    Marks: c3:2
    Unexplained: 116 cells.
    Marks: c3:4 e5:1
    Unexplained: 122 cells.
    Marks: c3:4 e5:1
    Unexplained: 122 cells.
    Took back your last mark.
    Marks: c3:4 e5:1
    Unexplained: 122 cells.
    Took back your last mark.
    Marks: c3:2
    Unexplained: 116 cells.
    Unexplained: 96 cells.
    Took back your last erase.
    Marks: c3:2
    Unexplained: 116 cells.
    """
}

test "an erased throw comes back with its old number" {
  lines = "throw p10:3 j10:2 h10:1;mark c3:2;erase 1;undo;throw h5:5 m5:4 p5:3;erase 1;undo;erase 2"
  expect answers(:easy, 3, lines) == """
    Throw 1: p10:3 j10:2 h10:1
    Unexplained: 51 cells.
    Throw 1: p10:3 j10:2 h10:1
    Marks: c3:2
    Unexplained: 71 cells.
    Marks: c3:2
    Unexplained: 116 cells.
    Took back your last erase.
    Throw 1: p10:3 j10:2 h10:1
    Marks: c3:2
    Unexplained: 71 cells.
    Throw 1: p10:3 j10:2 h10:1
    Throw 2: h5:5 m5:4 p5:3
    Marks: c3:2
    Unexplained: 150 cells.
    Throw 1: h5:5 m5:4 p5:3
    Marks: c3:2
    Unexplained: 178 cells.
    Took back your last erase.
    Throw 1: p10:3 j10:2 h10:1
    Throw 2: h5:5 m5:4 p5:3
    Marks: c3:2
    Unexplained: 150 cells.
    Throw 1: p10:3 j10:2 h10:1
    Marks: c3:2
    Unexplained: 71 cells.
    """
}

test "undoing an add or a throw brings back the marks that gave way to it" {
  lines = "mark s11:3 s14:5 s7:6;throw s11 s14:2 s15:1;add 1 s7;undo;undo"
  expect answers(:hard, 42, lines) == """
    Marks: s7:6 s14:5 s11:3
    Unexplained: 185 cells.
    Throw 1: s11:3 s14:2 s15:1
    Marks: s7:6
    Unexplained: 130 cells.
    Throw 1: s7:6 s11:3 s14:2 s15:1
    Unexplained: 130 cells.
    Took back your last add.
    Throw 1: s11:3 s14:2 s15:1
    Marks: s7:6
    Unexplained: 130 cells.
    Took back your last throw.
    Marks: s7:6 s14:5 s11:3
    Unexplained: 185 cells.
    """
}

test "undoing a split brings back the throw, and the mark that gave way" {
  lines = "throw p10:3 j10:2 h10:1;throw u7:4 u13:2 u16:1;mark j10:4;split 1;u;centers"
  expect answers(:easy, 3, lines) == """
    Throw 1: p10:3 j10:2 h10:1
    Unexplained: 51 cells.
    Throw 1: p10:3 j10:2 h10:1
    Throw 2: u7:4 u13:2 u16:1
    Unexplained: 55 cells.
    Throw 1: p10:3 j10:2 h10:1
    Throw 2: u7:4 u13:2 u16:1
    Marks: j10:4
    Unexplained: 103 cells.
    Throw 1: u7:4 u13:2 u16:1
    Marks: p10:3 j10:2 h10:1
    Unexplained: 55 cells.
    Took back your last split.
    Throw 1: p10:3 j10:2 h10:1
    Throw 2: u7:4 u13:2 u16:1
    Marks: j10:4
    Unexplained: 103 cells.
    Throw 1: p10:3 j10:2 h10:1
    Throw 2: u7:4 u13:2 u16:1
    Marks: j10:4
    Unexplained: 103 cells.
    """
}

test "an undo takes back a hint's mark, and passes over lines that aren't moves" {
  lines = "hint;mark j10:2;throw p10 j10 a1:1;follow p10 j10;look;erase 3;undo;undo;undo"
  expect answers(:easy, 3, lines) == """
    Hint: a stone bounced at p10:3. It's marked for you.
    Marks: p10:3
    Unexplained: 70 cells.
    Marks: p10:3 j10:2
    Unexplained: 60 cells.
    A stone travels straight, but this one turns at j10.
    One more bounce could join p10:3 j10:2.
    Before: x10:4 w10:4
    After: i10:1 h10:1 g10:1 f10:1 e10:1
    Marks: p10:3 j10:2
    Unexplained: 60 cells.
    You have no throw 3.
    Took back your last mark.
    Marks: p10:3
    Unexplained: 70 cells.
    Took back your last hint.
    Unexplained: 96 cells.
    There's nothing to undo.
    """
}

test "an undo passes over a hint that only gives advice" {
  lines = "mark p10:3 j10:2 h10:1 u7:3 u13:2 u16:1;mark u7:4;hint;undo;throw p10 j10 h10;"
    + "throw u7 u13 u16"
  expect answers(:easy, 3, lines) == """
    Marks: p10:3 u7:3 j10:2 u13:2 h10:1 u16:1
    Every ripple is explained. To finish, join your marks into throws.
    Marks: u7:4 p10:3 j10:2 u13:2 h10:1 u16:1
    Unexplained: 55 cells.
    Hint: your ring u7:4 is too wide.
    Took back your last mark.
    Marks: p10:3 u7:3 j10:2 u13:2 h10:1 u16:1
    Every ripple is explained. To finish, join your marks into throws.
    Throw 1: p10:3 j10:2 h10:1
    Marks: u7:3 u13:2 u16:1
    Every ripple is explained. To finish, join your marks into throws.
    If a mark belongs in one of your throws, use add. To regroup a throw, use split.
    Throw 1: p10:3 j10:2 h10:1
    Throw 2: u7:3 u13:2 u16:1
    The pond is flat. You've read the ripples!
    """
}

test "a move that was undone isn't brought back by later undos" {
  lines = "mark a1:1;mark b2:2;undo;mark c3:3;undo;undo;undo"
  expect answers(:easy, 3, lines) == """
    Marks: a1:1
    Unexplained: 100 cells.
    Marks: b2:2 a1:1
    Unexplained: 109 cells.
    Took back your last mark.
    Marks: a1:1
    Unexplained: 100 cells.
    Marks: c3:3 a1:1
    Unexplained: 116 cells.
    Took back your last mark.
    Marks: a1:1
    Unexplained: 100 cells.
    Took back your last mark.
    Unexplained: 96 cells.
    There's nothing to undo.
    """
}

test "once every hint is undone, a hint says how many bounces are gone, and isn't a move" {
  lines = "hint;undo;".repeat(6) + "hint;undo"
  expect answers(:easy, 3, lines) == """
    Hint: a stone bounced at p10:3. It's marked for you.
    Marks: p10:3
    Unexplained: 70 cells.
    Took back your last hint.
    Unexplained: 96 cells.
    Hint: a stone bounced at u7:3. It's marked for you.
    Marks: u7:3
    Unexplained: 70 cells.
    Took back your last hint.
    Unexplained: 96 cells.
    Hint: a stone bounced at j10:2. It's marked for you.
    Marks: j10:2
    Unexplained: 86 cells.
    Took back your last hint.
    Unexplained: 96 cells.
    Hint: a stone bounced at u13:2. It's marked for you.
    Marks: u13:2
    Unexplained: 79 cells.
    Took back your last hint.
    Unexplained: 96 cells.
    Hint: a stone bounced at h10:1. It's marked for you.
    Marks: h10:1
    Unexplained: 97 cells.
    Took back your last hint.
    Unexplained: 96 cells.
    Hint: a stone bounced at u16:1. It's marked for you.
    Marks: u16:1
    Unexplained: 93 cells.
    Took back your last hint.
    Unexplained: 96 cells.
    Hint: you've found every bounce, but 6 are no longer on the pond.
    Look again at the rings that you erased, replaced or undid.
    There's nothing to undo.
    """
}

test "a hint counts the bounces of an undone mark and an undone hint alike" {
  lines = "mark p10:3;undo;mark j10:2 h10:1 u7:3 u13:2;hint;hint;hint;undo;hint"
  expect answers(:easy, 3, lines) == """
    Marks: p10:3
    Unexplained: 70 cells.
    Took back your last mark.
    Unexplained: 96 cells.
    Marks: u7:3 j10:2 u13:2 h10:1
    Unexplained: 34 cells.
    Hint: a stone bounced at u16:1. It's marked for you.
    Marks: u7:3 j10:2 u13:2 h10:1 u16:1
    Unexplained: 28 cells.
    Hint: you've found every bounce, but 1 is no longer on the pond.
    Look again at the rings that you erased, replaced or undid.
    Hint: you've found every bounce, but 1 is no longer on the pond.
    Look again at the rings that you erased, replaced or undid.
    Took back your last hint.
    Marks: u7:3 j10:2 u13:2 h10:1
    Unexplained: 34 cells.
    Hint: you've found every bounce, but 2 are no longer on the pond.
    Look again at the rings that you erased, replaced or undid.
    """
}

test "a mark is erased as it's written, and that's undone as an erase" {
  lines = "mark p10:3 c3:2;erase p10:3;erase p10:3;undo;E C3:2;erase p10"
  expect answers(:easy, 3, lines) == """
    Marks: p10:3 c3:2
    Unexplained: 90 cells.
    Marks: c3:2
    Unexplained: 116 cells.
    You have no mark at p10. To erase a throw, give its number.
    Took back your last erase.
    Marks: p10:3 c3:2
    Unexplained: 90 cells.
    Marks: p10:3
    Unexplained: 70 cells.
    Unexplained: 96 cells.
    """
}

test "an erase with another radius than the mark's is refused, and finds nothing" {
  lines = "mark p10:4;erase p10:3;undo;hint"
  expect answers(:easy, 3, lines) == """
    Marks: p10:4
    Unexplained: 106 cells.
    Your mark there is p10:4, not p10:3.
    Took back your last mark.
    Unexplained: 96 cells.
    Hint: a stone bounced at p10:3. It's marked for you.
    Marks: p10:3
    Unexplained: 70 cells.
    """
}

test "an erase with a radius goes by the mark on that cell, and never by a throw" {
  lines = "throw p10:3 j10:2 h10:1;erase p10:3;mark p10:2;erase p10:3;erase p10:2"
  expect answers(:easy, 3, lines) == """
    Throw 1: p10:3 j10:2 h10:1
    Unexplained: 51 cells.
    You have no mark at p10. To erase a throw, give its number.
    Throw 1: p10:3 j10:2 h10:1
    Marks: p10:2
    Unexplained: 71 cells.
    Your mark there is p10:2, not p10:3.
    Throw 1: p10:3 j10:2 h10:1
    Unexplained: 51 cells.
    """
}

test "an erase reports a bad cell or radius as a mark does, and takes just one word" {
  lines = "mark p10:3 j10:2;erase z9:3;erase p10:0;erase c3:10;erase p10:;erase 1:3;"
    + "erase p10:3 j10:2;look"
  expect answers(:easy, 3, lines) == """
    Marks: p10:3 j10:2
    Unexplained: 60 cells.
    "z9" isn't a cell. They run from a1 to x16.
    "0" isn't a radius. It can be 1 to 9.
    "10" isn't a radius. It can be 1 to 9.
    "" isn't a radius. It can be 1 to 9.
    "1" isn't a cell. They run from a1 to x16.
    Write it like this: erase c3
    Marks: p10:3 j10:2
    Unexplained: 60 cells.
    """
}

test "a wrong ring is erased as a hint wrote it, and then the missing bounces are counted" {
  lines = "throw s7:6 s11:3 s14:2 s15:1;throw e12:3 j7:2 n3:1;"
    + "mark n6:4 j8:3 h9:2 d8:4 g5:3 h4:2 h4:1;erase 1;hint;erase h4:1;hint;"
    + "mark s7:6 s11:3 s14:2 s15:1 h4:2;hint"
  expect answers(:hard, 42, lines) == """
    Throw 1: s7:6 s11:3 s14:2 s15:1
    Unexplained: 130 cells.
    Throw 1: s7:6 s11:3 s14:2 s15:1
    Throw 2: e12:3 j7:2 n3:1
    Unexplained: 111 cells.
    Throw 1: s7:6 s11:3 s14:2 s15:1
    Throw 2: e12:3 j7:2 n3:1
    Marks: n6:4 d8:4 j8:3 g5:3 h9:2 h4:1
    Unexplained: 21 cells.
    Throw 1: e12:3 j7:2 n3:1
    Marks: n6:4 d8:4 j8:3 g5:3 h9:2 h4:1
    Unexplained: 104 cells.
    Hint: your ring h4:1 is too narrow.
    Throw 1: e12:3 j7:2 n3:1
    Marks: n6:4 d8:4 j8:3 g5:3 h9:2
    Unexplained: 103 cells.
    Hint: you've found every bounce, but 5 are no longer on the pond.
    Look again at the rings that you erased, replaced or undid.
    Throw 1: e12:3 j7:2 n3:1
    Marks: s7:6 n6:4 d8:4 j8:3 g5:3 s11:3 h9:2 s14:2 h4:2 s15:1
    Every ripple is explained. To finish, join your marks into throws.
    If a mark belongs in one of your throws, use add. To regroup a throw, use split.
    Hint: you've found every bounce. Each belongs in exactly one throw.
    """
}

table Spot | cell: Str {
  first    | "p10"
  second   | "j10"
  third    | "h10"
  other    | "u7"
  empty    | "a1"
}

type Step = mark(Spot, water.Radius) | erase(Spot) | throw | erase_throw | undo | hint

test "no hint names a bounce that was typed or hinted before, or replaces a mark" (
  steps: List<Step>,
) {
  var game = sample_game(), seen = List<Text>()
  for step in steps {
    match step {
      :mark(spot, radius) => {
        play_lines(edit game, "mark {spot.cell}:{radius}")
        seen.push("{spot.cell}:{radius}")
      }
      :erase(spot) => play_lines(edit game, "erase {spot.cell}", allowing: :refused)
      :throw => {
        play_lines(edit game, "throw u7:3 u13:2 u16:1")
        seen.append(["u7:3", "u13:2", "u16:1"])
      }
      :erase_throw => play_lines(edit game, "erase 1", allowing: :refused)
      :undo => play_lines(edit game, "undo", allowing: :refused)
      :hint => {
        marks = game.marks
        reply = respond(edit game, "hint")
        expect marks.all(mark => game.marks.has(mark))
        if reply.text.strip_prefix("Hint: a stone bounced at ") is some(rest) {
          revealed = rest.cut('.').0
          expect not seen.any(name => name == revealed)
          seen.push(revealed)
        }
      }
    }
  }
}

// A guess is about a hidden bounce or stone, and is erased at once.
type Widening = Int where 0 <= it <= 3
type Guesses = List<Guess> where it.size <= 24

type Guess =
  | mark(bounce: Pick, water.Radius)
  | mark_twice(bounce: Pick, first: water.Radius, second: water.Radius)
  | throw(stone: Pick, Widening)

// Returns the rings that the guess named.
fn guess_and_erase(edit game: Game, guess: Guess) -> List<Bounce> {
  stones = copy game.pond.hidden
  hidden = throws.all_bounces(stones)
  rings: List<Bounce> = match guess {
    :mark(pick, radius) => [Bounce { ..hidden[pick % hidden.size], radius }]
    :mark_twice(pick, first, second) =>
      [first, second].map(radius => Bounce { ..hidden[pick % hidden.size], radius })
    :throw(pick, widening) => stones[pick % stones.size].bounces.map(bounce => Bounce {
      ..bounce,
      radius: bounce.radius + widening,
    })
  }

  (verb, target) = if guess is :throw(_, _) {
    ("throw", "1")
  } else {
    ("mark", notation.cell_name(rings[0].cell))
  }

  play_lines(edit game, "{verb} {notation.bounce_names(rings)}")
  play_lines(edit game, "erase {target}")
  rings
}

test "whatever was tried and erased, hints reveal just the bounces that were never named" (
  level: ponds.Level,
  number: u32,
  guesses: Guesses,
) {
  var game = Game.new(ponds.generate(level, number)), named = List<Bounce>()
  for guess in guesses { named.append(guess_and_erase(edit game, guess)) }

  hidden = throws.all_bounces(game.pond.hidden)
  unfound = hidden.filter(bounce => not named.has(bounce))
  for bounce in unfound.sorted_by(each => -each.radius) {
    expect respond(edit game, "hint").text
      .starts_with("Hint: a stone bounced at {notation.bounce_name(bounce)}.")
  }

  expect respond(edit game, "hint").text == last_hint(hidden.size - unfound.size)
}

// What becomes of a hidden stone once it's found, as a throw or a bounce at a time.
type StoneFate = kept | erased | undone | split([BounceFate; 4]) | hinted_and_undone
type BounceFate = kept | erased | replaced

// Returns how many of the stone's bounces are left off the pond.
fn find_and_lose(edit game: Game, stone: [Bounce], fate: StoneFate) -> Int {
  throw = "throw {notation.bounce_names(stone)}"
  number = game.thrown.size + 1
  lines = match fate {
    :kept => throw
    :erased => "{throw};erase {number}"
    :undone => "{throw};undo"
    :split(_) => "{throw};split {number}"
    :hinted_and_undone => "hint;undo;".repeat(stone.size)
  }

  // The last stone's throw wins if all the others were kept.
  play_lines(edit game, lines, allowing: :won)

  :split(fates) = fate else return if fate is :kept { 0 } else { stone.size }
  for i, bounce in stone {
    cell = notation.cell_name(bounce.cell)
    play_lines(edit game, match fates[i] {
      :kept => continue
      :erased => "erase {cell}"
      :replaced => "mark {cell}:9;erase {cell}"
    })
  }

  fates[..stone.size].count(each => each != :kept)
}

test "however found bounces left the pond, a hint says how many did, and isn't a move" (
  level: ponds.Level,
  number: u32,
  fates: [StoneFate; 4],
) {
  pond = ponds.generate(level, number)
  stones = List.filled_by(pond.hidden.size, i => (pond.hidden[i], fates[i]))
  var game = Game.new(pond), missing = 0

  // The hints come last, so that they have only their own stones left to reveal.
  for (stone, fate) in stones.sorted_by(each => each.1 is :hinted_and_undone) {
    missing += find_and_lose(edit game, stone.bounces, fate)
  }

  moves = game.past.size
  expect respond(edit game, "hint") == Reply { text: last_hint(missing) }
  expect game.past.size == moves
}

// The marks, as the player reads them under the pond.
fn listed_marks(reply: Reply) -> List<Str> {
  reply.text.lines()
    .filter_map(line => line.strip_prefix("Marks: "))
    .flat_map(names => names.words().list())
}

type FewBounces = List<Bounce> where it.size <= 8

test "any mark is erased as it's listed, and by no other radius, and no other ring goes" (
  on_throw: water.Radius,
  others: FewBounces,
) {
  var game = sample_game()
  play_lines(edit game, "throw p10:3 j10:2 h10:1")
  before = respond(edit game, "mark p10:{on_throw} {notation.bounce_names(others)}")
  names = listed_marks(before)
  expect not names.is_empty()
  for name in names {
    cell = name.cut(':').0
    for radius in 1..=9 {
      other = "{cell}:{radius}"
      if other == name { continue }
      expect respond(edit game, "erase {other}")
        == Reply { text: "Your mark there is {name}, not {other}.", outcome: :refused }
    }

    after = respond(edit game, "erase {name}")
    expect after.text.starts_with("Throw 1: p10:3 j10:2 h10:1\n")
    expect listed_marks(after) == names.filter(each => each != name)
    expect respond(edit game, "undo")
      == Reply { ..before, text: "Took back your last erase.\n{before.text}" }

    expect respond(edit game, "erase {cell}") == after
    play_lines(edit game, "undo")
  }
}

test "a refusal says what was wrong" {
  (line, text) = each(
    ("throw a1:3 d1:2", "A throw needs at least 3 bounces."),
    ("throw a1:3 d1:2 e2:1", "A stone travels straight, but this one turns at d1."),
    ("throw a1:3 d1:2 d1:1", "A stone moves on, so it can't bounce twice at d1."),
    ("throw a1:3 d1:2 g1:1", "The hop to g1 has to be shorter than the one before."),
    ("throw a1:3 d1:3 e1:1", "The ring at d1 has to be narrower than the one before."),
    ("throw a1:3 d17:2 e1:1", "\"d17\" isn't a cell. They run from a1 to x16."),
    ("throw a1:3 d1 e1:1", "d1 needs a radius, as in d1:3."),
    ("ring 10", "\"10\" isn't a radius. It can be 1 to 9."),
    ("ring", "Write it like this: ring 4"),
    ("split", "Write it like this: split 1"),
    ("centers 1", "Write it like this: centers"),
    ("mark a1:3 d1", "d1 needs a radius, as in d1:3."),
    ("erase c3", "You have no mark at c3. To erase a throw, give its number."),
    ("erase 1", "You have no throw 1."),
    ("undo", "There's nothing to undo."),
    ("\u{1b}[2j", "\"\u{fffd}[2j\" isn't a command. Type help for the list."),
  )

  var game = sample_game()
  expect respond(edit game, line) == Reply { text, outcome: :refused }
}

test "no line crashes the game" (verb: commands.Verb, rest: Text) {
  var game = sample_game()
  expect respond(edit game, "{verb.name} {rest}").outcome != :won
  expect respond(edit game, rest).outcome != :won
}

test "the help lists every command, and the game goes on" {
  var game = sample_game()
  reply = respond(edit game, "help")
  expect reply.outcome == :continues
  for verb in commands.Verb.all { expect reply.text.contains("\n  {verb.name} ") }
}

test "the help fits an 80-column terminal" {
  var game = sample_game()
  expect respond(edit game, "help").text.lines().all(line => line.size < 80)
}
