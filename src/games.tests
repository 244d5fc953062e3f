import ./helpers { game_hiding, ring }
import ./ponds { Level }

test "the hidden throws win in any order, and not before the last" (level: Level, number: u32) {
  var game = Game.new(ponds.generate(level, number))
  expect game.leftover() == game.pond.picture
  for throw in game.pond.hidden.reversed() {
    expect not game.is_won()
    game.play(:throw(throw))
  }

  expect game.is_won() and game.leftover().rippled_cells() == 0
}

test "two throws may explain what one long one made" {
  path = [(0, 6), (6, 5), (11, 4), (15, 3), (18, 2), (20, 1)].map(
    ((column, radius)) => ring(column, 7, radius)
  )
  var game = game_hiding([path])
  game.play(:throw(Throw.of(path[..3])))
  game.play(:throw(Throw.of(path[3..])))
  expect game.is_won()
}

test "throws may pair up the rings differently from the hidden ones" {
  (a, b, c) = (ring(2, 7, 6), ring(9, 7, 4), ring(13, 7, 2))
  (d, e, f) = (ring(1, 7, 5), ring(10, 7, 3), ring(12, 7, 1))
  var game = game_hiding([[a, b, c], [d, e, f]])
  game.play(:throw(Throw.of([a, e, c])))
  game.play(:throw(Throw.of([d, b, f])))
  expect game.is_won()
}

test "a throw that's made twice spoils the win until it's erased" {
  path: List<Bounce> = [ring(2, 7, 3), ring(6, 7, 2), ring(8, 7, 1)]
  var game = game_hiding([path])
  game.play(:throw(Throw.of(path)))
  game.play(:throw(Throw.of(path)))
  expect not game.is_won()

  number = each(0, 3, -1, Int.min_value())
  expect game.play(:erase_throw(number)) fails :no_such_throw(_)
  game.play(:erase_throw(1))
  expect game.is_won()
}

test "erasing a throw takes back that one, and keeps the others in order" {
  (number, rows_left) = each((1, [2, 3]), (2, [1, 3]), (3, [1, 2]))
  var game = game_hiding([[ring(2, 7, 3), ring(6, 7, 2), ring(8, 7, 1)]])
  for row in 1..=3 {
    game.play(:throw(Throw.of([ring(2, row, 3), ring(6, row, 2), ring(8, row, 1)])))
  }

  game.play(:erase_throw(number))
  expect game.thrown.map(throw => throw.bounces[0].cell.row) == rows_left
}

test "a mark is erased by its cell, or by its cell and its own radius" {
  mark = ring(2, 7, 4)
  var game = game_hiding([[ring(2, 7, 3), ring(6, 7, 2), ring(8, 7, 1)]])
  expect game.play(:erase_mark(mark.cell, 4)) fails Refusal.no_such_mark(mark.cell)
  game.play(:mark([mark]))
  expect game.play(:erase_mark(mark.cell, 3)) fails Refusal.other_radius(mark, 3)

  game.play(each(Move.erase_mark(mark.cell, none), Move.erase_mark(mark.cell, 4)))
  expect game.marks.is_empty()
}

test "undoing each kind of move brings back the throws and marks from before it" {
  path: List<Bounce> = [ring(2, 7, 4), ring(6, 7, 3), ring(8, 7, 2)]
  moves: List<(Move, Kind)> = [
    (:mark([ring(6, 7, 5), ring(9, 7, 5), ring(0, 0, 5)]), :mark),
    (:throw(Throw.of(path)), :throw),
    (:throw(Throw.of(path.map(bounce => ring(bounce.cell.column, 1, bounce.radius)))), :throw),
    (:add(1, [ring(9, 7, 1)]), :add),
    (:hint(ring(6, 7, 2)), :hint),
    (:mark([ring(0, 0, 5)]), :mark),
    (:split(1), :split),
    (:erase_mark(path[0].cell, none), :erase),
    (:throw(Throw.of(path)), :throw),
    (:erase_throw(1), :erase),
  ]

  var game = game_hiding([[ring(2, 7, 3), ring(6, 7, 2), ring(8, 7, 1)]]), earlier = List<Game>()
  for (move, _) in moves {
    earlier.push(game)
    game.play(move)
  }

  for i, (_, kind) in reverse moves {
    expect game.undo() == kind
    expect game.thrown == earlier[i].thrown and game.marks == earlier[i].marks
  }

  expect game.leftover() == game.pond.picture
  expect game.undo() fails :nothing_to_undo
}

test "a move that's refused leaves nothing to undo" {
  var game = game_hiding([[ring(2, 7, 3), ring(6, 7, 2), ring(8, 7, 1)]])
  expect game.play(each(Move.split(1), Move.erase_mark(ring(2, 7, 3).cell, none))) fails _
  expect game.undo() fails :nothing_to_undo
}

test "a ring stays named when its move is undone" {
  var game = game_hiding([[ring(2, 7, 3), ring(6, 7, 2), ring(8, 7, 1)]])
  game.play(:mark([ring(2, 7, 3)]))
  _ = game.undo()
  expect game.named.has(ring(2, 7, 3))
}
