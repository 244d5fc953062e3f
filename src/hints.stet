// Chooses what to tell a player who asks for help.
import ./games { Game }
import ./throws
import ./water { Bounce }

pub type Hint =
  | bounce(Bounce)  // A hidden bounce, on a cell that the player has never tried.
  | stray(Bounce)   // This case and the next two hold a wrong ring of the player's.
  | too_wide(Bounce)
  | too_narrow(Bounce)
  | taken_back  // The bounces that are missing are all on cells that were tried and erased.
  | all_found

spec fn is_true(hint: Hint, game: Game) -> Bool {
  hidden = throws.all_bounces(game.pond.hidden)
  placed = throws.all_bounces(game.thrown) + game.marks
  match hint {
    :bounce(bounce) => hidden.has(bounce)
    :stray(ring) => placed.has(ring) and every bounce in hidden { bounce.cell != ring.cell }
    :too_wide(ring) => placed.has(ring)
      and any bounce in hidden { bounce.cell == ring.cell and bounce.radius < ring.radius }
    :too_narrow(ring) => placed.has(ring)
      and any bounce in hidden { bounce.cell == ring.cell and bounce.radius > ring.radius }
    :taken_back => any bounce in hidden { game.tried.has(bounce.cell) and not placed.has(bounce) }
    :all_found => every bounce in hidden { placed.has(bounce) }
  }
}

// A true hint could still pass over a wider bounce, fault a right ring or overlook a wrong one.
spec fn is_most_useful(hint: Hint, game: Game) -> Bool {
  hidden = throws.all_bounces(game.pond.hidden)
  placed = throws.all_bounces(game.thrown) + game.marks
  match hint {
    :bounce(given) => every other in hidden {
      game.tried.has(other.cell) or other.radius <= given.radius
    }
    :stray(ring) | :too_wide(ring) | :too_narrow(ring) => not hidden.has(ring)
    :taken_back | :all_found => every ring: Bounce {
      placed.count_of(ring) <= hidden.count_of(ring)
    }
  }
}

pub fn choose(game: Game) -> Hint {
  claim is_true(result, game)
  claim is_most_useful(result, game)
  claim (result is :bounce(_))
    == any bounce in throws.all_bounces(game.pond.hidden) { not game.tried.has(bounce.cell) }
  claim if result is :bounce(bounce) { not game.tried.has(bounce.cell) }

  // In the player's terms: the hint isn't spent on anything that's already on their pond.
  claim if result is :bounce(bounce) {
    (every mark in game.marks { mark.cell != bounce.cell }) and every throw in game.thrown {
      every own in throw.bounces { own.cell != bounce.cell }
    }
  }

  // Nor is a player told that all is found while ripples are left. Every generated pond has its
  // bounces on different cells.
  claim if result is :all_found
      and throws.all_bounces(game.pond.hidden).all_distinct(bounce => bounce.cell) {
    game.leftover().is_flat()
  }

  hidden = throws.all_bounces(game.pond.hidden)
  untried = hidden.filter(bounce => not game.tried.has(bounce.cell))

  // The widest ring clears the most water.
  if untried.max_by(bounce => bounce.radius) is some(widest) { return :bounce(widest) }

  placed = throws.all_bounces(game.thrown) + game.marks
  if placed.first_where(ring => not hidden.has(ring)) is some(wrong) {
    actual = hidden.first_where(bounce => bounce.cell == wrong.cell) else return :stray(wrong)
    return if wrong.radius > actual.radius { :too_wide(wrong) } else { :too_narrow(wrong) }
  }

  if hidden.all(bounce => placed.has(bounce)) { :all_found } else { :taken_back }
}
