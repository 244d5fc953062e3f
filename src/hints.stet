// Chooses what to tell a player who asks for help.
import ./games { Game, is_on }
import ./throws
import ./water { Bounce, Cell }

pub type Hint =
  | bounce(Bounce)  // A hidden bounce that isn't found, on a cell with no ring of the player's.
  | stray(Bounce)   // This case and the next three hold a wrong ring of the player's.
  | too_wide(Bounce)
  | too_narrow(Bounce)
  | repeated(Bounce)
  | taken_back(missing: Size)  // All are found, but this many were erased, replaced or undone.
  | all_found

spec fn is_true(hint: Hint, game: Game) -> Bool {
  hidden = throws.all_bounces(game.pond.hidden)
  placed = throws.all_bounces(game.thrown) + game.marks
  match hint {
    :bounce(bounce) => hidden.has(bounce)
    :stray(ring) => placed.has(ring) and every bounce in hidden { bounce.cell != ring.cell }
    :too_wide(ring) => placed.has(ring)
      and any bounce in hidden { bounce.cell == ring.cell and bounce.radius < ring.radius }
    :too_narrow(ring) => placed.has(ring)
      and any bounce in hidden { bounce.cell == ring.cell and bounce.radius > ring.radius }
    :repeated(ring) => placed.count_of(ring) > 1
    :taken_back(missing) => missing > 0
      and missing == hidden.count(bounce => not placed.has(bounce))
      and every bounce in hidden { game.named.has(bounce) }
    :all_found => every bounce in hidden { placed.has(bounce) and game.named.has(bounce) }
  }
}

spec fn may_reveal(game: Game, bounce: Bounce) -> Bool {
  not game.named.has(bounce)
    and not is_on(throws.all_bounces(game.thrown) + game.marks, bounce.cell)
}

// A true hint could still pass over a wider bounce, fault a right ring or overlook a wrong one.
spec fn is_most_useful(hint: Hint, game: Game) -> Bool {
  hidden = throws.all_bounces(game.pond.hidden)
  placed = throws.all_bounces(game.thrown) + game.marks
  match hint {
    :bounce(given) => every other in hidden {
      not may_reveal(game, other) or other.radius <= given.radius
    }
    :stray(ring) | :too_wide(ring) | :too_narrow(ring) => not hidden.has(ring)
    :repeated(ring) => hidden.has(ring) and placed.count_of(ring) > hidden.count_of(ring)
    :taken_back(_) | :all_found => every ring: Bounce {
      placed.count_of(ring) <= hidden.count_of(ring)
    }
  }
}

// `count_of` is a spec function, so code can't call it. This counts the same way, and does run.
fn copies(rings: [Bounce], ring: Bounce) -> Size {
  claim result == rings.count_of(ring)

  rings.count(each => each == ring)
}

pub fn choose(game: Game) -> Hint {
  claim is_true(result, game)
  claim is_most_useful(result, game)
  claim (result is :bounce(_))
    == any bounce in throws.all_bounces(game.pond.hidden) { may_reveal(game, bounce) }
  claim if result is :bounce(bounce) { may_reveal(game, bounce) }

  // In the player's terms: the hint isn't spent on anything that's already on their pond.
  claim if result is :bounce(bounce) {
    (every mark in game.marks { mark.cell != bounce.cell }) and every throw in game.thrown {
      every own in throw.bounces { own.cell != bounce.cell }
    }
  }

  // Nor is a player told that all is found while ripples are left.
  claim if result is :all_found { game.leftover().is_flat() }

  hidden = throws.all_bounces(game.pond.hidden)
  placed = throws.all_bounces(game.thrown) + game.marks
  revealable = hidden.filter(
    bounce => not game.named.has(bounce) and not placed.any(ring => ring.cell == bounce.cell)
  )

  // The widest ring clears the most water.
  if revealable.max_by(bounce => bounce.radius) is some(widest) { return :bounce(widest) }

  if placed.first_where(ring => not hidden.has(ring)) is some(wrong) {
    actual = hidden.first_where(bounce => bounce.cell == wrong.cell) else return :stray(wrong)
    return if wrong.radius > actual.radius { :too_wide(wrong) } else { :too_narrow(wrong) }
  }

  surplus = placed.first_where(ring => copies(placed, ring) > copies(hidden, ring))
  if surplus is some(ring) { return :repeated(ring) }

  missing = hidden.count(bounce => not placed.has(bounce))
  if missing > 0 { return :taken_back(missing) }

  // Every hidden ring has been placed, and none too often, so the two cancel exactly.
  prove is_permutation(placed, hidden) by {
    prove every ring: Bounce { placed.count_of(ring) == hidden.count_of(ring) } by {
      // A ring is hidden once at most, so one copy of it on the pond is enough.
      distinct_rings_occur_once(hidden, ring)
      count_of_positive(placed, ring)
    }
  }

  proof hidden_rings_leave_it_flat(game)
  :all_found
}

proof fn distinct_rings_occur_once(rings: [Bounce], ring: Bounce) {
  require rings.all_distinct(bounce => bounce.cell)

  claim rings.count_of(ring) <= 1

  if rings.size > 0 { distinct_rings_occur_once(rings[..rings.size - 1], ring) }
}

proof fn hidden_rings_leave_it_flat(game: Game) {
  require is_permutation(
    throws.all_bounces(game.thrown) + game.marks,
    throws.all_bounces(game.pond.hidden),
  )

  claim game.leftover().is_flat()

  prove every cell: Cell { game.leftover().at(cell) == 0 }
}
