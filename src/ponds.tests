import ./water { Column, Row }

fn eastward(column: Column, row: Row) -> Throw {
  Throw.of([(0, 3), (3, 2), (5, 1)].map(((steps, radius)) => {
    Bounce { cell: Cell { column: column + steps, row }, radius }
  }))
}

fn is_good(hidden: [Throw]) -> Bool { Pond.of(hidden) is some(pond) and pond.is_good_puzzle() }

test "a pond keeps to its level" (level: Level, number: u32) {
  pond = generate(level, number)
  expect pond.hidden.size == level.stones
  for throw in pond.hidden {
    expect throw.bounces.size <= level.max_bounces
    expect throw.bounces[0].radius <= level.max_radius

    (first, second) = (throw.bounces[0].cell, throw.bounces[1].cell)
    (across, down) = ((second.column - first.column).abs(), (second.row - first.row).abs())
    expect level.has_slants or across == 0 or down == 0 or across == down
  }
}

test "each level has more stones and wider rings, and only hard has slants" {
  expect Level.all.map(level => (level.stones, level.max_radius, level.has_slants))
    == [(2, 4, false), (3, 5, false), (4, 6, true)]
}

fn is_rippled_by(throw: Throw, cell: Cell) -> Bool {
  throw.bounces.any(bounce => bounce.height_at(cell) != 0)
}

test "each stone meets another, and about half of each ring shows" (level: Level, number: u32) {
  pond = generate(level, number)
  cells = water.all_cells()
  shared = cells.filter(cell => pond.hidden.count(throw => is_rippled_by(throw, cell)) > 1)
  for throw in pond.hidden {
    expect shared.any(cell => is_rippled_by(throw, cell))
    for bounce in throw.bounces {
      in_open_water = Bounce { ..bounce, cell: Cell { column: 11, row: 7 } }
      whole = cells.count(cell => in_open_water.height_at(cell) != 0)
      showing = cells.count(
        cell => bounce.height_at(cell) != 0
          and bounce.height_at(cell) == pond.picture.at(cell).sign()
      )

      // The search only estimates a whole ring's size, so half may be short by one cell.
      expect showing >= whole / 2 - 1
    }
  }
}

test "a number always gives the same pond, and the next gives another" {
  level = each(Level.all)
  expect generate(level, 7).hidden == generate(level, 7).hidden
  expect generate(level, 7).hidden != generate(level, 8).hidden
}

test "flat water is no puzzle" { expect Pond.of([]) is none }

test "stones have to overlap, without sharing a cell or hiding a ring" {
  expect is_good([eastward(5, 5), eastward(7, 9)])
  expect not is_good([eastward(4, 4), eastward(16, 11)])
  expect not is_good([eastward(5, 5), eastward(8, 5)])
  expect not is_good([eastward(0, 0), eastward(4, 4)])
}

// How much the sum of the squared heights falls if a ring is placed (1) or taken back (-1).
fn calming(leftover: Surface, ring: Bounce, sign: Int) -> Int {
  var total = 0
  for row in 0..water.depth {
    for column in 0..water.width {
      cell = Cell { column, row }
      change = sign * ring.height_at(cell)
      total += change * (2 * leftover.at(cell) - change)
    }
  }

  total
}

// Plays without seeing the throws. Each turn places or takes back whichever ring calms the most.
fn can_be_read(picture: Surface, max_radius: Radius) -> Bool {
  rings = water.all_cells().flat_map(cell => {
    List.filled_by(max_radius, i => Bounce { cell, radius: i + 1 })
  })

  var placed = List<Bounce>()
  for _ in 0..60 {
    leftover = picture.minus(Surface.of(placed))
    if leftover.is_flat() { return true }
    best = rings.max_by(ring => calming(leftover, ring, 1)) else panic("there are no rings")
    if placed.find_max_by(ring => calming(leftover, ring, -1)) is some(worst)
        and calming(leftover, placed[worst], -1) > calming(leftover, best, 1) {
      _ = placed.remove(worst)
    } else {
      placed.push(best)
    }
  }

  false
}

test "the first ponds can be read from the picture alone, one ring at a time" {
  set_time_limit(120s)
  level = each(Level.all)
  expect can_be_read(generate(level, each(1, 2, 3, 4, 5)).picture, level.max_radius)
}
