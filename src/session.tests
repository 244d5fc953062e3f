// What holds of any line, and the help. Each other subject has a file in session/.
import ./helpers { sample_game }

test "a refusal says what was wrong" {
  (line, text) = each(
    ("throw a1:3 d1:2", "A throw needs at least 3 bounces."),
    ("throw a1:3 d1:2 e2:1", "A stone travels straight, but this one turns at d1."),
    ("throw a1:3 d1:2 d1:1", "A stone moves on, so it can't bounce twice at d1."),
    ("throw a1:3 d1:2 g1:1", "The hop to g1 has to be shorter than the one before."),
    ("throw a1:3 d1:3 e1:1", "The ring at d1 has to be narrower than the one before."),
    ("throw a1:3 d17:2 e1:1", "\"d17\" isn't a cell. They run from a1 to x16."),
    ("throw a1:3 d1 e1:1", "d1 needs a radius, as in d1:3."),
    ("ring 10", "\"10\" isn't a radius. It can be 1 to 9."),
    ("ring", "Write it like this: ring 4"),
    ("split", "Write it like this: split 1"),
    ("centers 1", "Write it like this: centers"),
    ("mark a1:3 d1", "d1 needs a radius, as in d1:3."),
    ("erase c3", "You have no mark at c3. To erase a throw, give its number."),
    ("erase 1", "You have no throw 1."),
    ("undo", "There's nothing to undo."),
    ("\u{1b}[2j", "\"\u{fffd}[2j\" isn't a command. Type help for the list."),
  )

  var game = sample_game()
  expect respond(edit game, line) == Reply { text, outcome: :refused }
}

test "no line crashes the game" (verb: commands.Verb, rest: Text) {
  var game = sample_game()
  expect respond(edit game, "{verb.name} {rest}").outcome != :won
  expect respond(edit game, rest).outcome != :won
}

test "the help lists every command, and the game goes on" {
  var game = sample_game()
  reply = respond(edit game, "help")
  expect reply.outcome == :continues
  for verb in commands.Verb.all { expect reply.text.contains("\n  {verb.name} ") }
}

test "the help fits an 80-column terminal" {
  var game = sample_game()
  expect respond(edit game, "help").text.lines().all(line => line.size < 80)
}
