// Finds where else a stone could have bounced. Nothing here sees a pond, so nothing is given away.
import ./throws { Throw }
import ./water { Bounce, Cell, Radius }

pub data Trail {
  given: List<Bounce>,  // Widest first.
  // Each makes a throw with the given ones. They're in the order of travel, and then narrowest
  // first.
  fitting: List<Bounce>,
}

pub spec fn is_trail(trail: Trail, bounces: [Bounce], max_radius: Radius) -> Bool {
  throws.is_widest_first(trail.given, bounces) and every bounce: Bounce {
    trail.fitting.has(bounce)
      == (bounce.radius <= max_radius and throws.make_a_throw(trail.given + [bounce]))
  }
}

// A cell's bounces are together, narrowest first.
fn candidates(max_radius: Radius) -> List<Bounce> {
  claim every bounce: Bounce { result.has(bounce) == (bounce.radius <= max_radius) }

  cells = water.all_cells()
  var bounces = List<Bounce>()
  for at, cell in cells {
    invariant every bounce: Bounce {
      bounces.has(bounce) == (bounce.radius <= max_radius and cells[..at].has(bounce.cell))
    }

    spec earlier = bounces
    for radius in 1..max_radius + 1 {
      invariant every bounce: Bounce {
        bounces.has(bounce)
          == (earlier.has(bounce) or bounce.cell == cell and bounce.radius < radius)
      }

      bounces.push(Bounce { cell, radius })
    }
  }

  bounces
}

fn fits(given: [Bounce], bounce: Bounce) -> Bool {
  claim result == throws.make_a_throw(given + [bounce])

  _ = Throw.of(throws.widest_first(given + [bounce])) catch _ { return false }
  true
}

// This grows as a cell lies further in the direction from `from` to `to`.
fn progress(cell: Cell, from: Cell, to: Cell) -> Int {
  cell.column * (to.column - from.column) + cell.row * (to.row - from.row)
}

pub fn follow(bounces: [Bounce], max_radius: Radius) -> Trail {
  claim is_trail(result, bounces, max_radius)

  given = throws.widest_first(bounces)

  // No two rings of a throw are equally wide, so a very long line needs no search.
  if not (throws.min_bounces <= given.size + 1 <= water.max_radius) {
    prove every bounce: Bounce { not throws.make_a_throw(given + [bounce]) } by {
      if throws.make_a_throw(given + [bounce]) { throws.throws_are_short(given + [bounce]) }
    }

    return Trail { given, fitting: [] }
  }

  var fitting = candidates(max_radius).filter(bounce => fits(given, bounce))
  fitting.sort_by(bounce => progress(bounce.cell, given[0].cell, given[1].cell))
  Trail { given, fitting }
}
