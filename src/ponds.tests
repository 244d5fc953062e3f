import ./water { Column, Row }

fn eastward(column: Column, row: Row) -> Throw {
  Throw.of([(0, 3), (3, 2), (5, 1)].map(((steps, radius)) => {
    Bounce { cell: Cell { column: column + steps, row }, radius }
  }))
}

fn is_good(hidden: [Throw]) -> Bool { Pond.of(hidden) is some(pond) and pond.is_good_puzzle() }

test "a pond keeps to its level" (level: Level, number: u32) {
  pond = generate(level, number)
  expect pond.hidden.size == level.stones
  for throw in pond.hidden {
    expect throw.bounces.size <= level.max_bounces
    expect throw.bounces[0].radius <= level.max_radius

    (first, second) = (throw.bounces[0].cell, throw.bounces[1].cell)
    (across, down) = ((second.column - first.column).abs(), (second.row - first.row).abs())
    expect level.has_slants or across == 0 or down == 0 or across == down
  }
}

test "a number always gives the same pond, and the next gives another" {
  level = each(Level.all)
  expect generate(level, 7).hidden == generate(level, 7).hidden
  expect generate(level, 7).hidden != generate(level, 8).hidden
}

test "flat water is no puzzle" { expect Pond.of([]) is none }

test "stones have to overlap, without sharing a cell or hiding a ring" {
  expect is_good([eastward(5, 5), eastward(7, 9)])
  expect not is_good([eastward(4, 4), eastward(16, 11)])
  expect not is_good([eastward(5, 5), eastward(8, 5)])
  expect not is_good([eastward(0, 0), eastward(4, 4)])
}
