import ./helpers { ring }

fn top_row(bounces: [Bounce]) -> List<Int> {
  surface = Surface.of(bounces)
  List.filled_by(9, column => surface.at(Cell { column, row: 0 }))
}

test "a ring has a crest at its radius and a trough just inside" {
  expect top_row([ring(4, 0, 3)]) == [0, 1, -1, 0, 0, 0, -1, 1, 0]
  expect top_row([ring(4, 0, 1)]) == [0, 0, 0, 1, -1, 1, 0, 0, 0]
}

test "where rings meet, they add up or cancel" {
  expect top_row([ring(2, 0, 2), ring(6, 0, 2)]) == [1, -1, 0, -1, 2, -1, 0, -1, 1]
  expect top_row([ring(2, 0, 2), ring(5, 0, 2)]) == [1, -1, 0, 0, 0, 0, -1, 1, 0]
}

test "a ring doesn't wrap around the pond's edge" {
  expect Surface.of([ring(0, 5, 3)]).at(Cell { column: width - 2, row: 4 }) == 0
}

test "matches a model that measures with floats" (bounces: List<Bounce>) {
  surface = Surface.of(bounces)
  for row in 0..depth {
    for column in 0..width {
      var height = 0
      for bounce in bounces {
        across = F64(column - bounce.cell.column)
        down = F64(row - bounce.cell.row)
        distance = (across * across + down * down).sqrt().round()
        if distance == F64(bounce.radius) { height += 1 }
        if distance == F64(bounce.radius - 1) { height -= 1 }
      }

      expect surface.at(Cell { column, row }) == height
    }
  }
}
