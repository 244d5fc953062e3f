// Finds where else a stone could have bounced. Nothing here sees a pond, so nothing is given away.
import ./throws { Throw }
import ./water { Bounce, Cell, Radius }

pub data Trail {
  given: List<Bounce>,  // Widest first.
  // Each makes a throw with the given ones. They're in the order of travel, and then narrowest
  // first.
  fitting: List<Bounce>,
}

pub spec fn is_trail(trail: Trail, bounces: [Bounce], max_radius: Radius) -> Bool {
  trail.given == throws.by_radius(bounces) and every bounce: Bounce {
    trail.fitting.has(bounce)
      == (bounce.radius <= max_radius and throws.is_legal(throws.by_radius(trail.given + [bounce])))
  }
}

fn fits(given: [Bounce], bounce: Bounce) -> Bool {
  _ = Throw.of(throws.widest_first(given + [bounce])) catch _ { return false }
  true
}

// This grows as a cell lies further in the direction from `from` to `to`.
fn progress(cell: Cell, from: Cell, to: Cell) -> Int {
  cell.column * (to.column - from.column) + cell.row * (to.row - from.row)
}

pub fn follow(bounces: [Bounce], max_radius: Radius) -> Trail {
  claim is_trail(result, bounces, max_radius)

  given = throws.widest_first(bounces)

  // No two rings of a throw are equally wide, so a very long line needs no search.
  if not (throws.min_bounces <= given.size + 1 <= water.max_radius) {
    return Trail { given, fitting: [] }
  }

  var fitting = List<Bounce>()
  for cell in water.all_cells() {
    for radius in 1..=max_radius {
      if fits(given, Bounce { cell, radius }) { fitting.push(Bounce { cell, radius }) }
    }
  }

  fitting.sort_by(bounce => progress(bounce.cell, given[0].cell, given[1].cell))
  Trail { given, fitting }
}
