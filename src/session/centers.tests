// Showing where the player's rings are centered.
import ../helpers { drawn, play_lines, sample_game }
import ../session { Reply, respond }

test "centers shows a mark's radius, or else the lowest throw number, above the lines of look" {
  var game = sample_game()
  play_lines(edit game, "throw p10:3 j10:2 h10:1;throw p10:3 j10:2 g10:1;mark j10:4 c3:2")
  reply = respond(edit game, "centers")
  expect drawn(reply).lines()[10]
    == "10  .  .  .  .  .  . #2 #1  .  4  .  .  .  .  . #1  .  .  .  .  .  .  .  .  10"
  expect reply.text == respond(edit game, "look").text
}

test "centers widens its columns only for a throw number that shows" {
  var game = sample_game()
  for _ in 0..10 { play_lines(edit game, "throw a1:3 d1:2 e1:1") }
  expect drawn(respond(edit game, "c")).contains("\n 1 #1  .  . #1 #1  .  .")
  play_lines(edit game, "throw a1:3 d1:2 f1:1")
  expect drawn(respond(edit game, "c")).contains("\n 1  #1   .   .  #1  #1 #11   .")
}

test "a tenth throw widens the pond and centers, and is followed and undone like any other" {
  var game = sample_game()
  for _ in 0..9 { play_lines(edit game, "throw a1:3 d1:2 e1:1") }
  nine_throws = List.filled_by(9, i => "Throw {i + 1}: a1:3 d1:2 e1:1\n").join("")

  thrown = respond(edit game, "throw a1:3 d1:2 f1:1")
  expect thrown.text == "{nine_throws}Throw 10: a1:3 d1:2 f1:1\nUnexplained: 114 cells."
  expect drawn(thrown).contains("\n 1   . -10 +20 -19 +18 -18   -")

  centers = respond(edit game, "centers")
  expect centers.text == thrown.text
  expect drawn(centers).contains("\n 1  #1   .   .  #1  #1 #10   .")

  expect respond(edit game, "follow 10")
    == Reply { text: "No single bounce makes a throw with a1:3 d1:2 f1:1." }
  expect respond(edit game, "undo").text
    == "Took back your last throw.\n{nine_throws}Unexplained: 112 cells."
}
