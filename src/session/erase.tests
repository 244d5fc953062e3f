// Erasing a throw by its number, and a mark by its cell, with or without its radius.
import ../helpers { answers, play_lines, sample_game }
import ../notation
import ../session { Reply, respond }
import ../water { Bounce, Radius }

// The marks, as the player reads them under the pond.
fn listed_marks(reply: Reply) -> List<Str> {
  reply.text.lines()
    .filter_map(line => line.strip_prefix("Marks: "))
    .flat_map(names => names.words().list())
}

type FewBounces = List<Bounce> where it.size <= 8

test "a throw is erased by its number, and the later ones move up" {
  var game = sample_game()
  for row in 1..=3 { play_lines(edit game, "throw a{row}:3 d{row}:2 e{row}:1") }
  expect respond(edit game, "erase 2").text
    .starts_with("Throw 1: a1:3 d1:2 e1:1\nThrow 2: a3:3 d3:2 e3:1\nUnexplained")
}

test "a mark is erased as it's written, and that's undone as an erase" {
  lines = "mark p10:3 c3:2;erase p10:3;erase p10:3;undo;E C3:2;erase p10"
  expect answers(:easy, 3, lines) == """
    Marks: p10:3 c3:2
    Unexplained: 90 cells.
    Marks: c3:2
    Unexplained: 116 cells.
    You have no mark at p10. To erase a throw, give its number.
    Took back your last erase.
    Marks: p10:3 c3:2
    Unexplained: 90 cells.
    Marks: p10:3
    Unexplained: 70 cells.
    Unexplained: 96 cells.
    """
}

test "an erase with another radius than the mark's is refused, and finds nothing" {
  lines = "mark p10:4;erase p10:3;undo;hint"
  expect answers(:easy, 3, lines) == """
    Marks: p10:4
    Unexplained: 106 cells.
    Your mark there is p10:4, not p10:3.
    Took back your last mark.
    Unexplained: 96 cells.
    Hint: a stone bounced at p10:3. It's marked for you.
    Marks: p10:3
    Unexplained: 70 cells.
    """
}

test "an erase with a radius goes by the mark on that cell, and never by a throw" {
  lines = "throw p10:3 j10:2 h10:1;erase p10:3;mark p10:2;erase p10:3;erase p10:2"
  expect answers(:easy, 3, lines) == """
    Throw 1: p10:3 j10:2 h10:1
    Unexplained: 51 cells.
    You have no mark at p10. To erase a throw, give its number.
    Throw 1: p10:3 j10:2 h10:1
    Marks: p10:2
    Unexplained: 71 cells.
    Your mark there is p10:2, not p10:3.
    Throw 1: p10:3 j10:2 h10:1
    Unexplained: 51 cells.
    """
}

test "an erase reports a bad cell or radius as a mark does, and takes just one word" {
  lines = "mark p10:3 j10:2;erase z9:3;erase p10:0;erase c3:10;erase p10:;erase 1:3;"
    + "erase p10:3 j10:2;look"
  expect answers(:easy, 3, lines) == """
    Marks: p10:3 j10:2
    Unexplained: 60 cells.
    "z9" isn't a cell. They run from a1 to x16.
    "0" isn't a radius. It can be 1 to 9.
    "10" isn't a radius. It can be 1 to 9.
    "" isn't a radius. It can be 1 to 9.
    "1" isn't a cell. They run from a1 to x16.
    Write it like this: erase c3
    Marks: p10:3 j10:2
    Unexplained: 60 cells.
    """
}

test "any mark is erased as it's listed, and by no other radius, and no other ring goes" (
  on_throw: Radius,
  others: FewBounces,
) {
  var game = sample_game()
  play_lines(edit game, "throw p10:3 j10:2 h10:1")
  before = respond(edit game, "mark p10:{on_throw} {notation.bounce_names(others)}")
  names = listed_marks(before)
  expect not names.is_empty()
  for name in names {
    cell = name.cut(':').0
    for radius in 1..=9 {
      other = "{cell}:{radius}"
      if other == name { continue }
      expect respond(edit game, "erase {other}")
        == Reply { text: "Your mark there is {name}, not {other}.", outcome: :refused }
    }

    after = respond(edit game, "erase {name}")
    expect after.text.starts_with("Throw 1: p10:3 j10:2 h10:1\n")
    expect listed_marks(after) == names.filter(each => each != name)
    expect respond(edit game, "undo")
      == Reply { ..before, text: "Took back your last erase.\n{before.text}" }

    expect respond(edit game, "erase {cell}") == after
    play_lines(edit game, "undo")
  }
}
