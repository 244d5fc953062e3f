// What a game remembers of each move, and how it takes one back.
part of games

// A move that can be undone, with the player's rings as they were before it.
pub type Turn {
  pub readonly kind: Kind,
  pub readonly marks: List<Bounce>,
  // The claims speak of the earlier throws as a whole, but a game may have any number, and copying
  // them at every move would be slow. So `thrown` is never stored, and an undo goes by `repair`.
  // Game's claims tie the two together.
  pub readonly thrown: ProofOnly<List<Throw>>,
  repair: Repair,
}
  claim every cell: Cell { @marks.count(mark => mark.cell == cell) <= 1 }

// How to put the throws back as they were.
type Repair = nothing | remove_last | replace(at: Size, Throw) | insert(at: Size, Throw)

// The command that makes a move.
pub type Kind = throw | mark | add | split | erase | hint

pub table kind_of(move: Move) -> Kind {
  :throw(_)                            => :throw
  :mark(_)                             => :mark
  :add(_, _)                           => :add
  :split(_)                            => :split
  :erase_throw(_) or :erase_mark(_, _) => :erase
  :hint(_)                             => :hint
}

// What the move named stays named: the player has seen it, so no hint may be spent on it.
pub fn Game.undo(edit self) -> Kind {
  claim succeeds == not (old @past).is_empty()
  claim if succeeds {
    steps_back(old self, self) and (old @past).last() is some(turn) and result == turn.kind
  }

  claim if fails { self == old self }

  Turn { kind, marks, repair, .. } = @past.pop() else fail Refusal.nothing_to_undo
  @marks = marks
  match repair {
    :nothing => {}
    :remove_last => _ = @thrown.pop()
    :replace(at, throw) => @thrown[at] = throw
    :insert(at, throw) => @thrown.insert(at, throw)
  }

  kind
}

// All that an undo does to a game.
pub spec fn steps_back(before: Game, after: Game) -> Bool {
  before.past.last() is some(turn)
    and after.pond == before.pond
    and after.thrown == turn.thrown
    and after.marks == turn.marks
    and after.named == before.named
    and after.past == before.past[..before.past.size - 1]
}

// Whether the turn is for this move, made in this game.
pub spec fn records(turn: Turn, game: Game, move: Move) -> Bool {
  turn.kind == kind_of(move) and turn.thrown == game.thrown and turn.marks == game.marks
}

// Whether the turn's repair takes these throws back to its earlier ones.
spec fn repairs(turn: Turn, thrown: [Throw]) -> Bool {
  match turn.repair {
    :nothing => turn.thrown == thrown
    :remove_last => thrown.size > 0 and turn.thrown == thrown[..thrown.size - 1]
    :replace(at, throw) =>
      at < thrown.size and turn.thrown == thrown[..at] + [throw] + thrown[at + 1..]
    :insert(at, throw) => at <= thrown.size and turn.thrown == thrown[..at] + [throw] + thrown[at..]
  }
}
