test "the corners are a1 and x16" {
  expect parse_cell("a1") == Cell { column: 0, row: 0 }
  expect parse_bounce("x16:9") == Bounce { cell: Cell { column: 23, row: 15 }, radius: 9 }
}

test "every bounce reads back from its name" {
  for cell in water.all_cells() {
    for radius in 1..=water.max_radius {
      bounce = Bounce { cell, radius }
      expect parse_bounce(bounce_name(bounce)) == bounce
    }
  }
}

test "a cell has to be on the pond" {
  word =
    each("", "a", "3", "3c", "a0", "a17", "y1", "a-1", "a+1", "é1", "aé", "a99999999999999999999")
  expect parse_cell(word) fails :not_a_cell(_)
}

test "a radius is from 1 to 9" {
  expect parse_bounce("c3") fails :no_radius(_)
  expect parse_bounce(each("c3:", "c3:0", "c3:10", "c3:-1", "c3:2:1")) fails :not_a_radius(_)
}
