// Listing where one more bounce fits.
import ../games { Game }
import ../helpers { answers, drawn, play_lines }
import ../notation
import ../ponds { Level }
import ../session { Reply, respond }

test "follow lists what fits, finds no bounce and says what's wrong with a line" {
  lines = "follow j10:2 p10:3;hint;f p10 j10:3;follow p10;follow p10 j10;follow 1;f j10:3 p10"
  expect answers(:easy, 3, lines) == """
    One more bounce could join p10:3 j10:2.
    Before: x10:4 w10:4
    After: i10:1 h10:1 g10:1 f10:1 e10:1
    Hint: a stone bounced at p10:3. It's marked for you.
    Marks: p10:3
    Unexplained: 70 cells.
    No single bounce makes a throw with p10:3 j10:3.
    Write it like this: follow c3 h3:3
    j10 needs a radius, as in j10:3.
    You have no throw 1.
    No single bounce makes a throw with j10:3 p10:3.
    """
}

test "follow groups the cells, each with its range of radii" {
  lines = "mark n6:4 j8:3;follow n6 j8;follow s7:6 s15:1;follow s7:6 s11:3 s15:1;follow j4:4 p4:2"
  expect answers(:hard, 42, lines) == """
    Marks: n6:4 j8:3
    Unexplained: 178 cells.
    One more bounce could join n6:4 j8:3.
    Before: x1:5-6 v2:5-6 t3:5-6
    After: h9:1-2
    One more bounce could join s7:6 s15:1.
    Between: s12:2-5 s13:2-5 s14:2-5
    One more bounce could join s7:6 s11:3 s15:1.
    Between: s14:2
    One more bounce could join j4:4 p4:2.
    Before: a4:5-6 b4:5-6 c4:5-6
    Between: n4:3 o4:3
    After: q4:1 r4:1 s4:1 t4:1 u4:1
    """
}

test "bounces that fit in different gaps share one line" {
  expect answers(:hard, 42, "follow a1:6 j1:3 m1:1")
    == "One more bounce could join a1:6 j1:3 m1:1.\nBetween: f1:4-5 l1:2"
}

test "a throw is followed by its number, before and after a bounce is added" {
  lines = "throw s11:3 s14:2 s15:1;throw e12:3 j7:2 n3:1;follow 1;mark s7:6;add 1 s7;follow 1"
  expect answers(:hard, 42, lines) == """
    Throw 1: s11:3 s14:2 s15:1
    Unexplained: 179 cells.
    Throw 1: s11:3 s14:2 s15:1
    Throw 2: e12:3 j7:2 n3:1
    Unexplained: 160 cells.
    One more bounce could join s11:3 s14:2 s15:1.
    Before: s1:4-6 s2:4-6 s3:4-6 s4:4-6 s5:4-6 s6:4-6 s7:4-6
    Throw 1: s11:3 s14:2 s15:1
    Throw 2: e12:3 j7:2 n3:1
    Marks: s7:6
    Unexplained: 111 cells.
    Throw 1: s7:6 s11:3 s14:2 s15:1
    Throw 2: e12:3 j7:2 n3:1
    Unexplained: 111 cells.
    No single bounce makes a throw with s7:6 s11:3 s14:2 s15:1.
    """
}

test "follow flags its cells on the leftover pond, and draws nothing if nothing fits" {
  var game = Game.new(ponds.generate(:hard, 42))
  play_lines(edit game, "mark n6:4 j8:3")
  expect drawn(respond(edit game, "follow j4:4 p4:2")).lines()[4]
    == " 4 ?. ?+ ?+ +2  . +2  -  . -2*+2  .  .  +?+2 ?. *. ?. ?. ?. ?. ?.  .  -  +  4"
  expect respond(edit game, "follow j4:4 p4:4")
    == Reply { text: "No single bounce makes a throw with j4:4 p4:4." }
}

test "follow lists a stone's missing bounce, and says the same on any pond of the level" (
  level: Level,
  number: u32,
  other_number: u32,
) {
  pond = ponds.generate(level, number)
  var game = Game.new(pond), other = Game.new(ponds.generate(level, other_number))
  for missing in pond.hidden[0].bounces {
    line = "follow {notation.bounce_names(pond.hidden[0].bounces.filter(each => each != missing))}"
    reply = respond(edit game, line)
    expect reply.figure is some(:trail(_, trail)) and trail.fitting.has(missing)
    expect respond(edit other, line).text == reply.text
  }
}
