// Makes the puzzles. A level and a number always give the same pond.
import random { Rng }
import ./throws { Throw }
import ./water { Bounce, Cell, Radius, Surface }

pub table Level | stones: Size | max_bounces: Size | max_radius: Radius | has_slants: Bool {
  easy          | 2            | 3                 | 4                  | false
  medium        | 3            | 4                 | 5                  | false
  hard          | 4            | 4                 | 6                  | true
}

// A picture, and the throws that made it.
pub type Pond {
  pub readonly level: Level,
  pub readonly hidden: List<Throw>,
  pub readonly picture: Surface,
}
  claim every cell: Cell {
    @picture.at(cell) == throws.all_bounces(@hidden).sum(bounce => bounce.height_at(cell))
  }
  claim any cell: Cell { @picture.at(cell) != 0 }
  claim @picture.is_within(1 << 60)  // So taking rings away from it can't overflow.
  // Hints keep off a cell that has a ring on it, so marking one of two bounces on a cell would keep
  // the other from being hinted.
  claim throws.all_bounces(@hidden).all_distinct(bounce => bounce.cell)

// Returns none if two bounces share a cell, or the throws leave nothing to explain.
pub fn Pond.of(level: Level, hidden: [Throw]) -> Pond? {
  claim if result is some(pond) { pond.level == level and pond.hidden == hidden }

  bounces = throws.all_bounces(hidden)
  if Set.of(bounces.map(bounce => bounce.cell)).size != bounces.size { return none }
  picture = Surface.of(bounces)
  if picture.is_flat() { none } else { Pond { level, hidden, picture } }
}

const compass_steps = [(1, 0), (1, 1), (0, 1), (-1, 1), (-1, 0), (-1, -1), (0, -1), (1, -1)]
const slanted_steps = [(2, 1), (1, 2), (-1, 2), (-2, 1), (-2, -1), (-1, -2), (1, -2), (2, -1)]
const max_steps_in_a_hop = 7

// Any level allows rows, columns and diagonals. One with slants also allows knight's moves.
spec fn allows_heading(level: Level, across: Int, down: Int) -> Bool {
  follows_compass = across == 0 or down == 0 or across.abs() == down.abs()
  moves_like_knight = across.abs() == 2 * down.abs() or down.abs() == 2 * across.abs()
  follows_compass or level.has_slants and moves_like_knight
}

spec fn suits(throw: Throw, level: Level) -> Bool {
  (first, second) = (throw.bounces[0].cell, throw.bounces[1].cell)
  throw.bounces.size <= level.max_bounces
    and (every bounce in throw.bounces { bounce.radius <= level.max_radius })
    and allows_heading(level, second.column - first.column, second.row - first.row)
}

// Returns `count` different numbers from 1 to `high`, largest first.
fn falling_numbers(edit rng: Rng, count: Size, high: Size) -> List<Int> {
  claim result.size == min(count, high)
  claim every number in result { 1 <= number <= high }
  claim every i in 1..result.size { result[i] < result[i - 1] }

  rng.sample(List.filled_by(high, i => i + 1), count).sorted().reversed()
}

// Returns none if the stone would leave the pond.
fn try_throw(edit rng: Rng, level: Level, step: (Int, Int)) -> Throw? {
  proved require allows_heading(level, step.0, step.1)
  proved require -2 <= step.0 <= 2, -2 <= step.1 <= 2, step != (0, 0)

  claim if result is some(throw) { suits(throw, level) }

  count = rng.between(throws.min_bounces, level.max_bounces)
  radii = falling_numbers(edit rng, count, level.max_radius)
  hops = falling_numbers(edit rng, count - 1, max_steps_in_a_hop)
  (column, row) = (rng.below(water.width), rng.below(water.depth))

  var bounces = List<Bounce>()
  for i, radius in radii {
    invariant bounces.size == i
    invariant every k in 0..i {
      bounces[k].radius == radii[k]
        and bounces[k].cell.column == column + hops[..k].sum() * step.0
        and bounces[k].cell.row == row + hops[..k].sum() * step.1
    }

    steps = hops[..i].sum()
    cell = try Cell.of(column + steps * step.0, row + steps * step.1)
    bounces.push(Bounce { cell, radius })
  }

  prove every k in 2..bounces.size {
    throws.can_follow(bounces[k - 2].cell, bounces[k - 1].cell, bounces[k].cell)
  } by {
    prove hops[..k].sum() == hops[..k - 1].sum() + hops[k - 1]
    prove hops[..k - 1].sum() == hops[..k - 2].sum() + hops[k - 2]
    throws.fewer_steps_can_follow(
      bounces[k - 2].cell,
      bounces[k - 1].cell,
      bounces[k].cell,
      step,
      hops[k - 2],
      hops[k - 1],
    )
  }

  Throw.of(bounces) catch _ {
    panic("falling hops and radii along one line are a legal throw")
  }
}

// The direction is chosen just once, or the ones that fit the pond most easily would crowd out the
// rest.
fn random_throw(edit rng: Rng, level: Level) -> Throw {
  claim suits(result, level)

  steps = if level.has_slants and rng.below(3) == 0 { slanted_steps } else { compass_steps }
  step = steps[rng.below(steps.size)]
  loop {
    if try_throw(edit rng, level, step) is some(throw) { return throw }
  }
}

// Whether enough of a ring shows to be read: at least half of a whole one, after the bank has cut
// some off and other rings have canceled some more.
fn Pond.shows(self, bounce: Bounce) -> Bool {
  showing = water.all_cells().count(cell => bounce.height_at(cell) * @picture.at(cell) > 0)
  whole_ring = 12 * bounce.radius - 3  // A crest and a trough have about this many cells.
  2 * showing >= whole_ring
}

fn ripples_meet(one: Throw, other: Throw) -> Bool {
  one.bounces.any(a => other.bounces.any(b => {
    water.all_cells().any(cell => a.height_at(cell) != 0 and b.height_at(cell) != 0)
  }))
}

// A good puzzle has no ring that's too faint to read, and no stone off by itself.
fn Pond.is_good_puzzle(self) -> Bool {
  throws.all_bounces(@hidden).all(bounce => @shows(bounce))
    and @hidden.all(one => @hidden.any(other => other != one and ripples_meet(one, other)))
}

pub fn generate(level: Level, number: u32) -> Pond {
  claim result.level == level
  claim result.hidden.size == level.stones
  claim every throw in result.hidden { suits(throw, level) }

  var rng = random.stream(number, Int(level))
  loop {
    var hidden = List<Throw>()
    for _ in 0..level.stones { hidden.push(random_throw(edit rng, level)) }
    if Pond.of(level, hidden) is some(pond) and pond.is_good_puzzle() { return pond }
  }
}
