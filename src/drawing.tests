import ./water { Bounce }

const corner = Bounce { cell: Cell { column: 1, row: 0 }, radius: 1 }

test "a figure has its labels on all four sides" {
  lines = draw(:heights(Surface.of([corner]))).lines().map(line => copy line)
  expect lines.size == 18
  expect lines[0] == "    a  b  c  d  e  f  g  h  i  j  k  l  m  n  o  p  q  r  s  t  u  v  w  x"
  expect lines[1] == " 1  +  -  +  .  .  .  .  .  .  .  .  .  .  .  .  .  .  .  .  .  .  .  .  .  1"
  expect lines[17] == lines[0]
}

test "the cells widen for heights of two digits" {
  expect draw(:heights(Surface.of(List.filled(2, corner)))).contains("\n 1 +2 -2 +2  .  .")
  expect draw(:heights(Surface.of(List.filled(12, corner)))).contains("\n 1 +12 -12 +12   .   .")
}

test "the columns line up wherever the one widest height is" {
  cell = Cell { column: each(0, 11, 23), row: each(0, 7, 15) }

  // The wider rings' troughs cancel half of the crest, which leaves two digits only in the middle.
  rings = List.filled(10, Bounce { cell, radius: 1 }) + List.filled(5, Bounce { cell, radius: 2 })
  drawn = draw(:heights(Surface.of(rings)))
  expect drawn.starts_with("     a   b   c")
  for row in 1..=water.depth {
    expect drawn.lines()[row][2 + 4 * water.width..] == "  {row}"
  }
}

test "every height reads back from the drawing" (bounces: List<Bounce>) {
  surface = Surface.of(bounces)
  drawn = draw(:heights(surface))
  for row in 0..water.depth {
    words = drawn.lines()[row + 1].words().list()
    for column in 0..water.width {
      word = words[column + 1]
      height = match word {
        "." => some(0)
        "+" => some(1)
        "-" => some(-1)
        else => word.to_int()
      }

      expect height == surface.at(Cell { column, row })
    }
  }
}

test "color changes nothing but the color" (bounces: List<Bounce>) {
  surface = Surface.of(bounces)
  var stripped = draw(:heights(surface), :colored)
  for code in ["0", "2", "33", "36", "1;31", "1;34"] {
    stripped = stripped.replace("\u{1b}[{code}m", "")
  }

  expect stripped == draw(:heights(surface))
}

test "crests are warm, troughs are cool and flat water is dim" {
  (rings, crest, trough) = each((1, "33m  +", "36m  -"), (2, "1;31m +2", "1;34m -2"))
  cells = [crest, trough, crest, "2m  ."].map(cell => "\u{1b}[{cell}\u{1b}[0m").join("")
  expect draw(:heights(Surface.of(List.filled(rings, corner))), :colored).contains("\n 1{cells}")
}

test "centers are bold, among dim dots" {
  grid = Grid<Center>.of(cell => match cell.column {
    0 => :mark(3)
    1 => :throw(1)
    else => :nothing
  })

  expect draw(:centers(grid), :colored)
    .contains("\n 1\u{1b}[1m  3\u{1b}[0m\u{1b}[1m #1\u{1b}[0m\u{1b}[2m  .\u{1b}[0m")
}

fn flagged(rings: Size) -> Figure {
  fitting = Bounce { cell: Cell { column: 3, row: 0 }, radius: 1 }
  :trail(Surface.of(List.filled(rings, corner)), Trail { given: [corner], fitting: [fitting] })
}

test "a flag replaces the space just before a height, however wide the cells are" {
  expect draw(flagged(1)).contains("\n 1  + *-  + ?.  .")
  expect draw(flagged(2)).contains("\n 1 +2*-2 +2 ?.  .")
  expect draw(flagged(12)).contains("\n 1 +12*-12 +12  ?.   .")
}

test "flags have bold colors of their own, even on dim water" {
  cells = ["1;32m *", "36m-", "33m  +", "1;35m ?", "2m."].map(cell => "\u{1b}[{cell}\u{1b}[0m")
  expect draw(flagged(1), :colored).contains(cells.join(""))
}
