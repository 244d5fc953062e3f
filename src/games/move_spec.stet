// The specification of moves: which ones are allowed, and what each does. None of this runs.
part of games

// A move is refused only if it's about something that isn't there, or would leave a throw illegal.
pub spec fn allows(game: Game, move: Move) -> Bool {
  match move {
    :throw(_) | :mark(_) | :hint(_) => true
    :add(number, bounces) =>
      1 <= number <= game.thrown.size and throws.make_a_throw(bounces_of(game, number) + bounces)
    :split(number) | :erase_throw(number) => 1 <= number <= game.thrown.size
    :erase_mark(cell, none) => is_on(game.marks, cell)
    :erase_mark(cell, some(radius)) => game.marks.has(Bounce { cell, radius })
  }
}

// All that a move does to a game.
pub spec fn leads_to(before: Game, move: Move, after: Game) -> Bool {
  after.pond == before.pond
    and after.past.last() is some(turn)
    and records(turn, before, move)
    and after.past == before.past + [turn]
    and are_throws_after(after.thrown, before, move)
    and (every ring: Bounce {
      after.named.has(ring) == (before.named.has(ring) or names(move, ring))
    })
    and if reproduces_picture(after) {
      after.marks.is_empty()
    } else {
      every ring: Bounce {
        after.marks.has(ring)
          == (adds_mark(before, move, ring)
            or before.marks.has(ring) and not clears_mark(before, move, ring.cell))
      }
    }
}

spec fn are_throws_after(after: [Throw], game: Game, move: Move) -> Bool {
  thrown = game.thrown
  match move {
    :throw(throw) => after == thrown + [throw]
    :add(number, bounces) => after.size == thrown.size and every i in 0..thrown.size {
      if i == number - 1 {
        throws.is_widest_first(after[i].bounces, thrown[i].bounces + bounces)
      } else {
        after[i] == thrown[i]
      }
    }
    :split(number) | :erase_throw(number) if 1 <= number <= thrown.size =>
      after == thrown[..number - 1] + thrown[number..]
    else => after == thrown
  }
}

// Whether the move gives both the ring's cell and its radius.
pub spec fn names(move: Move, ring: Bounce) -> Bool {
  match move {
    :throw(throw) => throw.bounces.has(ring)
    :mark(bounces) | :add(_, bounces) => bounces.has(ring)
    :hint(bounce) => bounce == ring
    :split(_) | :erase_throw(_) | :erase_mark(_, _) => false
  }
}

// If a move marks one cell twice, the later ring stands.
spec fn adds_mark(game: Game, move: Move, ring: Bounce) -> Bool {
  match move {
    :mark(bounces) => is_last_on_its_cell(bounces, ring)
    :hint(bounce) => bounce == ring
    :split(number) => is_last_on_its_cell(bounces_of(game, number), ring)
    else => false
  }
}

spec fn clears_mark(game: Game, move: Move, cell: Cell) -> Bool {
  puts_ring_on(game, move, cell) or move is :erase_mark(erased, _) and erased == cell
}

spec fn puts_ring_on(game: Game, move: Move, cell: Cell) -> Bool {
  match move {
    :throw(throw) => is_on(throw.bounces, cell)
    :mark(bounces) | :add(_, bounces) => is_on(bounces, cell)
    :hint(bounce) => bounce.cell == cell
    :split(number) => is_on(bounces_of(game, number), cell)
    :erase_throw(_) | :erase_mark(_, _) => false
  }
}

spec fn is_last_on_its_cell(rings: [Bounce], ring: Bounce) -> Bool {
  last = rings.last() else return false
  if last.cell == ring.cell {
    last == ring
  } else {
    is_last_on_its_cell(rings[..rings.size - 1], ring)
  }
}

// Whether one of the rings is centered on the cell.
pub spec fn is_on(rings: [Bounce], cell: Cell) -> Bool {
  any ring in rings { ring.cell == cell }
}

// The bounces of the throw with this number, if there is one.
pub spec fn bounces_of(game: Game, number: Int) -> [Bounce] {
  if 1 <= number <= game.thrown.size { game.thrown[number - 1].bounces } else { [] }
}
