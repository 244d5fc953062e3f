import ./notation
import ./water { Column, Row }

fn eastward(column: Column, row: Row) -> Throw {
  Throw.of([(0, 3), (3, 2), (5, 1)].map(((steps, radius)) => {
    Bounce { cell: Cell { column: column + steps, row }, radius }
  }))
}

fn is_good(hidden: [Throw]) -> Bool {
  Pond.of(:hard, hidden) is some(pond) and pond.is_good_puzzle()
}

test "a pond keeps to its level" (level: Level, number: u32) {
  pond = generate(level, number)
  expect pond.hidden.size == level.stones
  for throw in pond.hidden {
    expect throw.bounces.size <= level.max_bounces
    expect throw.bounces[0].radius <= level.max_radius

    (first, second) = (throw.bounces[0].cell, throw.bounces[1].cell)
    (across, down) = ((second.column - first.column).abs(), (second.row - first.row).abs())
    expect level.has_slants or across == 0 or down == 0 or across == down
  }
}

test "each level has more stones and wider rings, and only hard has slants" {
  expect Level.all.map(level => (level.stones, level.max_radius, level.has_slants))
    == [(2, 4, false), (3, 5, false), (4, 6, true)]
}

fn is_rippled_by(throw: Throw, cell: Cell) -> Bool {
  throw.bounces.any(bounce => bounce.height_at(cell) != 0)
}

test "each stone meets another, and about half of each ring shows" (level: Level, number: u32) {
  pond = generate(level, number)
  cells = water.all_cells()
  shared = cells.filter(cell => pond.hidden.count(throw => is_rippled_by(throw, cell)) > 1)
  for throw in pond.hidden {
    expect shared.any(cell => is_rippled_by(throw, cell))
    for bounce in throw.bounces {
      in_open_water = Bounce { ..bounce, cell: Cell { column: 11, row: 7 } }
      whole = cells.count(cell => in_open_water.height_at(cell) != 0)
      showing = cells.count(
        cell => bounce.height_at(cell) != 0
          and bounce.height_at(cell) == pond.picture.at(cell).sign()
      )

      // The search only estimates a whole ring's size, so half may be short by one cell.
      expect showing >= whole / 2 - 1
    }
  }
}

test "a number always gives the same pond, and the next gives another" {
  level = each(Level.all)
  expect generate(level, 7).hidden == generate(level, 7).hidden
  expect generate(level, 7).hidden != generate(level, 8).hidden
}

fn hidden_throws(level: Level, number: u32) -> Text {
  generate(level, number).hidden.map(throw => notation.bounce_names(throw.bounces)).join(", ")
}

// Players pass these numbers on, so if this fails, mend the code. test/same_ponds.sh holds more.
test hidden_throws {
  :easy, 0            => "n6:4 r6:3 s6:1, i6:3 d11:2 b13:1"
  :easy, 42           => "i4:4 o10:2 s14:1, k12:3 e6:2 d5:1"
  :easy, 4294967295   => "l9:4 h13:3 g14:1, o5:4 h12:2 f14:1"
  :medium, 0          => "k12:5 m14:4 n15:1, r14:5 m9:4 i5:3, w8:5 q8:4 o8:3 n8:2"
  :medium, 42         => "e11:5 i7:4 l4:1, g13:5 c9:3 b8:1, n14:5 k11:4 i9:2"
  :medium, 4294967295 => "u5:4 u12:3 u14:1, p4:5 l4:3 j4:2, m10:4 m4:3 m2:1"
  :hard, 0            => "t14:5 h8:3 b5:1, g10:6 n10:3 s10:2 u10:1, l4:4 l9:2 l13:1, h3:4 k9:3 l11:2"
  :hard, 42           => "s7:6 s11:3 s14:2 s15:1, e12:3 j7:2 n3:1, n6:4 j8:3 h9:2, d8:4 g5:3 h4:2"
  :hard, 4294967295   => "q3:6 t9:2 u11:1, f12:3 h14:2 i15:1, r7:4 k14:3 j15:1, m9:6 r9:4 u9:1"
}

test "flat water is no puzzle" { expect Pond.of(:easy, []) is none }

test "stones have to overlap, without sharing a cell or hiding a ring" {
  expect is_good([eastward(5, 5), eastward(7, 9)])
  expect not is_good([eastward(4, 4), eastward(16, 11)])
  expect not is_good([eastward(5, 5), eastward(8, 5)])
  expect not is_good([eastward(0, 0), eastward(4, 4)])
}

// How much the sum of the squared heights falls if a ring is placed (1) or taken back (-1).
fn calming(leftover: Surface, ring: Bounce, sign: Int) -> Int {
  var total = 0
  for row in 0..water.depth {
    for column in 0..water.width {
      cell = Cell { column, row }
      change = sign * ring.height_at(cell)
      total += change * (2 * leftover.at(cell) - change)
    }
  }

  total
}

// Plays without seeing the throws. Each turn places or takes back whichever ring calms the most.
fn can_be_read(picture: Surface, max_radius: Radius) -> Bool {
  rings = water.all_cells().flat_map(cell => {
    List.filled_by(max_radius, i => Bounce { cell, radius: i + 1 })
  })

  var placed = List<Bounce>()
  for _ in 0..60 {
    leftover = picture.minus(Surface.of(placed))
    if leftover.is_flat() { return true }
    best = rings.max_by(ring => calming(leftover, ring, 1)) else panic("there are no rings")
    if placed.find_max_by(ring => calming(leftover, ring, -1)) is some(worst)
        and calming(leftover, placed[worst], -1) > calming(leftover, best, 1) {
      _ = placed.remove(worst)
    } else {
      placed.push(best)
    }
  }

  false
}

test "the first ponds can be read from the picture alone, one ring at a time" {
  set_time_limit(120s)
  level = each(Level.all)
  expect can_be_read(generate(level, each(1, 2, 3, 4, 5)).picture, level.max_radius)
}
