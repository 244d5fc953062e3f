// Changing a throw that has been made.
import ../drawing { Figure }
import ../games { Game }
import ../helpers { answers, play_lines, sample_game }
import ../ponds
import ../session { Reply, respond }
import ../water { Surface }

test "an add is judged as a throw is, widest first" {
  lines = "throw h5:5 m5:4 p5:3;mark r6:2;add 1 r6;add 1 s5:2;add 1 r5:3;add 2 r5;add 1 r5;add 1;"
    + "add 1 r5:2 a5:9"
  expect answers(:easy, 3, lines) == """
    Throw 1: h5:5 m5:4 p5:3
    Unexplained: 171 cells.
    Throw 1: h5:5 m5:4 p5:3
    Marks: r6:2
    Unexplained: 168 cells.
    A stone travels straight, but this one turns at p5.
    The hop to s5 has to be shorter than the one before.
    The ring at r5 has to be narrower than the one before.
    You have no throw 2.
    r5 needs a radius, as in r5:3.
    Write it like this: add 1 c3:5
    Throw 1: a5:9 h5:5 m5:4 p5:3 r5:2
    Marks: r6:2
    Unexplained: 180 cells.
    """
}

test "a refused add reports its first fault, with equally wide rings as typed" {
  (line, text) = each(
    ("add 2 r5 z5", "\"z5\" isn't a cell. They run from a1 to x16."),
    ("add 2 r5 q5:0", "\"0\" isn't a radius. It can be 1 to 9."),
    ("add 0 r5:2", "You have no throw 0."),
    ("add 1 a1:1 r5", "r5 needs a radius, as in r5:3."),
    ("add 1 r5:2 s5:2", "The ring at s5 has to be narrower than the one before."),
    ("add 1 s5:2 r5:2", "The hop to s5 has to be shorter than the one before."),
    ("add 1 p5:3", "A stone moves on, so it can't bounce twice at p5."),
  )

  var game = sample_game()
  play_lines(edit game, "throw h5:5 m5:4 p5:3")
  expect respond(edit game, line) == Reply { text, outcome: :refused }
}

test "an add replaces only the marks on the added cells, and its throw keeps its number" {
  var game = sample_game()
  play_lines(edit game, "throw h5:5 m5:4 p5:3;throw a1:3 d1:2 e1:1;mark r5:7 s5:1 m5:6 c3:2")
  expect respond(edit game, "add 1 s5 r5:2").text
    .starts_with("Throw 1: h5:5 m5:4 p5:3 r5:2 s5:1\nThrow 2: a1:3 d1:2 e1:1\nMarks: m5:6 c3:2\n")
}

test "adding the last bounce wins, and leaves no marks" {
  var game = Game.new(ponds.generate(:hard, 42))
  for path in ["s7:6 s14:2 s15:1", "e12:3 j7:2 n3:1", "n6:4 j8:3 h9:2", "d8:4 g5:3 h4:2"] {
    play_lines(edit game, "throw {path}")
  }

  play_lines(edit game, each("mark s11:3", "mark s11:3 a1:4"))
  last = respond(edit game, "a 1 s11")
  expect last.outcome == :won
  expect last.text == """
    Throw 1: s7:6 s11:3 s14:2 s15:1
    Throw 2: e12:3 j7:2 n3:1
    Throw 3: n6:4 j8:3 h9:2
    Throw 4: d8:4 g5:3 h4:2
    The pond is flat. You've read the ripples!
    """
}

test "a split throw becomes marks, in place of those on its cells, and later throws move up" {
  var game = sample_game()
  play_lines(edit game, "throw p10:3 j10:2 h10:1;throw u7:4 u13:2 u16:1;mark j10:4 c3:2")
  expect respond(edit game, "split 3") == Reply { text: "You have no throw 3.", outcome: :refused }
  expect respond(edit game, "split 1").text
    == "Throw 1: u7:4 u13:2 u16:1\nMarks: p10:3 c3:2 j10:2 h10:1\nUnexplained: 75 cells."
}

test "splitting a surplus throw wins, and leaves no marks" {
  var game = sample_game()
  for path in ["p10:3 j10:2 h10:1", "p10:3 j10:2 g10:1", "u7:3 u13:2 u16:1"] {
    play_lines(edit game, "throw {path}")
  }

  last = respond(edit game, "s 2")
  expect last.outcome == :won and last.figure == Figure.heights(Surface.of([]))
  expect last.text == """
    Throw 1: p10:3 j10:2 h10:1
    Throw 2: u7:3 u13:2 u16:1
    The pond is flat. You've read the ripples!
    """
}
