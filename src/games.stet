// A game in progress: what the player has put on the pond, and what that leaves unexplained.
import ./ponds { Pond }
import ./throws { Throw }
import ./water { Bounce, Cell, Surface }

pub type Game { pub readonly pond: Pond, pub readonly thrown: List<Throw> }

pub type Move =
  | throw(Throw)
  | erase_throw(number: Int)  // Throws are numbered from 1.

pub type Refusal = no_such_throw(Int)

spec fn height(bounces: [Bounce], cell: Cell) -> Int {
  bounces.sum(bounce => bounce.height_at(cell))
}

pub fn Game.new(pond: Pond) -> Game {
  claim result.pond == pond and result.thrown.is_empty()

  Game { pond, thrown: [] }
}

pub fn Game.play(edit self, move: Move) {
  claim @pond == old @pond
  claim if fails { self == old self }
  claim if move is :throw(throw) { succeeds and @thrown == old @thrown + [throw] }

  match move {
    :throw(throw) => @thrown.push(throw)
    :erase_throw(number) => {
      if not (1 <= number <= @thrown.size) { fail Refusal.no_such_throw(number) }
      _ = @thrown.remove(number - 1)
    }
  }
}

// The ripples that are still unexplained.
pub fn Game.leftover(self) -> Surface {
  claim every cell: Cell {
    result.at(cell)
      == height(throws.all_bounces(@pond.hidden), cell) - height(throws.all_bounces(@thrown), cell)
  }

  @pond.picture.minus(Surface.of(throws.all_bounces(@thrown)))
}

pub fn Game.is_won(self) -> Bool {
  claim result == every cell: Cell {
    height(throws.all_bounces(@thrown), cell) == @pond.picture.at(cell)
  }

  @leftover().is_flat()
}

pub proof fn every_pond_can_be_won(game: Game) {
  require game.thrown == game.pond.hidden

  claim game.is_won()
}

pub proof fn no_pond_is_won_without_a_throw(game: Game) {
  require game.thrown.is_empty()

  claim not game.is_won()
}
