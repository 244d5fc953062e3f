// The ripples that the player's rings leave unexplained, and the win when the throws leave none.
part of games

fn Game.left_by_throws(self) -> Surface {
  @pond.picture.minus(Surface.of(throws.all_bounces(@thrown)))
}

// The ripples that neither the throws nor the marks explain.
pub fn Game.leftover(self) -> Surface {
  claim is_leftover(result, self)

  @left_by_throws().minus(Surface.of(@marks))
}

pub fn Game.is_won(self) -> Bool {
  claim result == every cell: Cell {
    height(throws.all_bounces(@thrown), cell) == @pond.picture.at(cell)
  }

  @left_by_throws().is_flat()
}

spec fn height(bounces: [Bounce], cell: Cell) -> Int {
  bounces.sum(bounce => bounce.height_at(cell))
}

pub spec fn is_leftover(surface: Surface, game: Game) -> Bool {
  every cell: Cell {
    surface.at(cell)
      == height(throws.all_bounces(game.pond.hidden), cell)
        - height(throws.all_bounces(game.thrown), cell)
        - height(game.marks, cell)
  }
}

spec fn reproduces_picture(game: Game) -> Bool {
  every cell: Cell {
    height(throws.all_bounces(game.thrown), cell) == game.pond.picture.at(cell)
  }
}

pub proof fn every_pond_can_be_won(game: Game) {
  require game.thrown == game.pond.hidden

  claim game.is_won()
}

pub proof fn no_pond_is_won_without_a_throw(game: Game) {
  require game.thrown.is_empty()

  claim not game.is_won()
}
