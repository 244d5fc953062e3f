// A game in progress: what the player has put on the pond, and what that leaves unexplained.
import ./ponds { Pond }
import ./throws { Throw }
import ./water { Bounce, Cell, Surface }

pub type Game {
  pub readonly pond: Pond,
  pub readonly thrown: List<Throw>,
  // Single rings that the player is trying out, one to a cell. They don't count toward a win.
  pub readonly marks: List<Bounce>,
  // Every cell that has ever had a ring of the player's on it. Hints keep away from these.
  pub readonly tried: Set<Cell>,
}
  claim every mark in @marks { @tried.has(mark.cell) }
  claim every throw in @thrown {
    every bounce in throw.bounces { @tried.has(bounce.cell) }
  }

pub type Move =
  | throw(Throw)
  | mark(List<Bounce>)
  | erase_throw(number: Int)  // Throws are numbered from 1.
  | erase_mark(Cell)

pub type Refusal = no_such_throw(Int) | no_such_mark(Cell)

spec fn height(bounces: [Bounce], cell: Cell) -> Int {
  bounces.sum(bounce => bounce.height_at(cell))
}

pub fn Game.new(pond: Pond) -> Game {
  claim result.pond == pond and result.thrown.is_empty() and result.marks.is_empty()
  claim result.tried.is_empty()

  Game { pond, thrown: [], marks: [], tried: Set() }
}

pub fn Game.mark_at(self, cell: Cell) -> Bounce? { @marks.first_where(mark => mark.cell == cell) }

pub fn Game.play(edit self, move: Move) {
  claim @pond == old @pond
  claim if fails { self == old self }
  claim if move is :throw(throw) { succeeds and @thrown == old @thrown + [throw] }
  claim if move is :mark(_) | :erase_mark(_) { @thrown == old @thrown }
  claim every cell in old @tried { @tried.has(cell) }
  claim if move is :mark(bounces) {
    every bounce in bounces { @tried.has(bounce.cell) }
  }

  claim if succeeds and @is_won() { @marks.is_empty() }

  match move {
    :throw(throw) => {
      @marks.retain(mark => not throw.bounces.any(bounce => bounce.cell == mark.cell))
      for bounce in throw.bounces { _ = @tried.add(bounce.cell) }
      @thrown.push(throw)
    }
    :mark(bounces) => for bounce in bounces {
      @marks.retain(mark => mark.cell != bounce.cell)
      _ = @tried.add(bounce.cell)
      @marks.push(bounce)
    }
    :erase_throw(number) => {
      if not (1 <= number <= @thrown.size) { fail Refusal.no_such_throw(number) }
      _ = @thrown.remove(number - 1)
    }
    :erase_mark(cell) => {
      if @mark_at(cell) is none { fail Refusal.no_such_mark(cell) }
      @marks.retain(mark => mark.cell != cell)
    }
  }

  // A forgotten mark mustn't ripple the pond that the throws have just made flat.
  if @is_won() { @marks.clear() }
}

fn Game.left_by_throws(self) -> Surface {
  @pond.picture.minus(Surface.of(throws.all_bounces(@thrown)))
}

// The ripples that neither the throws nor the marks explain.
pub fn Game.leftover(self) -> Surface {
  claim every cell: Cell {
    result.at(cell)
      == height(throws.all_bounces(@pond.hidden), cell)
        - height(throws.all_bounces(@thrown), cell)
        - height(@marks, cell)
  }

  @left_by_throws().minus(Surface.of(@marks))
}

pub fn Game.is_won(self) -> Bool {
  claim result == every cell: Cell {
    height(throws.all_bounces(@thrown), cell) == @pond.picture.at(cell)
  }

  @left_by_throws().is_flat()
}

pub proof fn every_pond_can_be_won(game: Game) {
  require game.thrown == game.pond.hidden

  claim game.is_won()
}

pub proof fn no_pond_is_won_without_a_throw(game: Game) {
  require game.thrown.is_empty()

  claim not game.is_won()
}
