import ./water { Column, Radius, Row }

fn path(stops: [(Column, Row, Radius)]) -> List<Bounce> {
  stops.map(((column, row, radius)) => Bounce { cell: Cell { column, row }, radius })
}

fn cell(column: Column, row: Row) -> Cell { Cell { column, row } }

test "a stone may travel along any straight line" {
  bounces = each(
    path([(0, 0, 5), (4, 0, 3), (7, 0, 2), (8, 0, 1)]),
    path([(3, 9, 3), (3, 6, 2), (3, 4, 1)]),
    path([(9, 0, 9), (5, 4, 2), (4, 5, 1)]),
    path([(0, 0, 3), (6, 4, 2), (9, 6, 1)]),
  )

  expect Throw.of(bounces).bounces == bounces
}

test "a throw needs three bounces" {
  expect Throw.of(path([])) fails :too_few_bounces
  expect Throw.of(path([(0, 0, 2), (4, 0, 1)])) fails :too_few_bounces
}

test "a stone can't bend, double back or stand still" {
  expect Throw.of(path([(0, 0, 3), (4, 0, 2), (6, 1, 1)])) fails Foul.turns(cell(4, 0))
  expect Throw.of(path([(0, 0, 3), (4, 0, 2), (2, 0, 1)])) fails Foul.turns(cell(4, 0))
  expect Throw.of(path([(0, 0, 3), (4, 0, 2), (4, 0, 1)])) fails Foul.stands_still(cell(4, 0))
  expect Throw.of(path([(1, 1, 3), (1, 1, 2), (1, 1, 1)])) fails Foul.stands_still(cell(1, 1))
}

test "a tie between two hops or two rings is a foul" {
  expect Throw.of(path([(0, 0, 3), (3, 0, 2), (6, 0, 1)])) fails Foul.hop_not_shorter(cell(6, 0))
  expect Throw.of(path([(0, 0, 3), (3, 0, 2), (5, 0, 2)])) fails Foul.ring_not_narrower(cell(5, 0))
}

test "the last hop is checked like the others" {
  start = path([(0, 0, 5), (4, 0, 4), (7, 0, 3)])
  expect Throw.of(start + path([(11, 0, 1)])) fails Foul.hop_not_shorter(cell(11, 0))
  expect Throw.of(start + path([(8, 1, 1)])) fails Foul.turns(cell(7, 0))
  expect Throw.of(start + path([(8, 0, 4)])) fails Foul.ring_not_narrower(cell(8, 0))
}
