// Finds where the player's rings are centered, for the `centers` command.
import ./games { Game, bounces_of, is_on }
import ./water { Bounce, Cell, Grid, Radius }

// What the player has centered on a cell.
pub type Center = mark(Radius) | throw(number: Int) | nothing

pub spec fn is_center(center: Center, game: Game, cell: Cell) -> Bool {
  match center {
    :mark(radius) => game.marks.has(Bounce { cell, radius })
    :throw(number) => not is_on(game.marks, cell)
      and is_on(bounces_of(game, number), cell)
      and every lower in 1..number { not is_on(bounces_of(game, lower), cell) }
    :nothing => not is_on(game.marks, cell)
      and every throw in game.thrown { not is_on(throw.bounces, cell) }
  }
}

fn center_at(game: Game, cell: Cell) -> Center {
  claim is_center(result, game, cell)

  if game.mark_at(cell) is some(mark) { return :mark(mark.radius) }
  at = game.thrown.find_where(throw => throw.bounces.any(bounce => bounce.cell == cell))
    else return :nothing
  :throw(at + 1)
}

pub fn of(game: Game) -> Grid<Center> {
  claim every cell: Cell { is_center(result.at(cell), game, cell) }

  Grid.of(cell => center_at(game, cell))
}
