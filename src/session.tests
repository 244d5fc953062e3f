// What holds of any line, and the help. Each other subject has a file in session/.
import ./helpers { answers, sample_game }

test "a refusal says what was wrong" {
  (line, text) = each(
    ("throw a1:3 d1:2", "A throw needs at least 3 bounces."),
    ("throw a1:3 d1:2 e2:1", "A stone travels straight, but this one turns at d1."),
    ("throw a1:3 d1:2 d1:1", "A stone moves on, so it can't bounce twice at d1."),
    ("throw a1:3 d1:2 g1:1", "The hop to g1 has to be shorter than the one before."),
    ("throw a1:3 d1:3 e1:1", "The ring at d1 has to be narrower than the one before."),
    ("throw a1:3 d17:2 e1:1", "\"d17\" isn't a cell. They run from a1 to x16."),
    ("throw a1:3 d1 e1:1", "d1 needs a radius, as in d1:3."),
    ("ring 10", "\"10\" isn't a radius. It can be 1 to 9."),
    ("ring", "Write it like this: ring 4"),
    ("split", "Write it like this: split 1"),
    ("centers 1", "Write it like this: centers"),
    ("mark a1:3 d1", "d1 needs a radius, as in d1:3."),
    ("erase c3", "You have no mark at c3. To erase a throw, give its number."),
    ("erase 1", "You have no throw 1."),
    ("undo", "There's nothing to undo."),
    ("\u{1b}[2j", "\"\u{fffd}[2j\" isn't a command. Type help for the list."),
  )

  var game = sample_game()
  expect respond(edit game, line) == Reply { text, outcome: :refused }
}

test "a line with several faults reports the first, and isn't a move" {
  lines = "mark a1:3 d1;mark y1:3 d1;mark;throw a1:3 d1 e17:1;throw a1:3 d1:2 d1:1;"
    + "throw a1:3 d1:3 g1:1;add 2 r5 z5;add 2 r5;undo"
  expect answers(:hard, 4294967295, lines) == """
    d1 needs a radius, as in d1:3.
    "y1" isn't a cell. They run from a1 to x16.
    Write it like this: mark c3:5
    "e17" isn't a cell. They run from a1 to x16.
    A stone moves on, so it can't bounce twice at d1.
    The hop to g1 has to be shorter than the one before.
    "z5" isn't a cell. They run from a1 to x16.
    You have no throw 2.
    There's nothing to undo.
    """
}

test "a blank line gets no answer, and a near miss of help, giveup or quit is refused" {
  expect answers(:easy, 3, each("", "q")) == ""
  expect answers(:easy, 3, "help me;g;skim c3:5;quit now") == """
    Write it like this: help
    "g" isn't a command. Type help for the list.
    "skim" isn't a command. Type help for the list.
    Write it like this: quit
    """
}

test "no line crashes the game" (verb: commands.Verb, rest: Text) {
  var game = sample_game()
  expect respond(edit game, "{verb.name} {rest}").outcome != :won
  expect respond(edit game, rest).outcome != :won
}

test "the help gives the rules, and then the commands" {
  expect answers(:easy, 3, each("help", "?")) == """
    Every bounce made a ring: a crest (+) at its radius, and a trough (-) just
    inside. A + is 1, a - is -1 and a dot is 0. Where rings meet, they add up or
    cancel. The bank cuts rings off, and reflects nothing.

    A stone bounces at least 3 times along a straight line. Each hop is shorter
    than the last, and each ring is narrower than the last.

    Write a bounce as its cell and its radius: c3:5 is column c, row 3, radius 5.
    Your rings are taken away from the picture. Mark them one at a time, from the
    outside in, and then join them into throws, earliest bounce first. You win
    when your throws alone leave the pond flat.

      mark c3:5             pencil in a ring, to see what it explains
      follow c3 h3:3        list where one more bounce fits (follow 1 for throw 1)
      throw c3 h3:3 k3:2    propose a throw (a marked cell needs no radius)
      add 1 c3:5            put one or more bounces into throw 1
      split 1               turn throw 1 back into marks
      erase c3              take back a mark, or a throw by its number
      undo                  take back your last move
      hint                  mark one bounce that you haven't found
      look                  show the ripples that are still unexplained
      centers               show where your marks and throws lie
      picture               show the picture as it was at the start
      ring 4                show what one ring of radius 4 looks like
      help                  show the rules and this list
      giveup                see the hidden throws, and end the game
      quit                  end the game

    The first letter is enough for any of them but help and giveup.
    """
}

test "the help lists every command, and the game goes on" {
  var game = sample_game()
  reply = respond(edit game, "help")
  expect reply.outcome == :continues
  for verb in commands.Verb.all { expect reply.text.contains("\n  {verb.name} ") }
}

test "the help fits an 80-column terminal" {
  var game = sample_game()
  expect respond(edit game, "help").text.lines().all(line => line.size < 80)
}
