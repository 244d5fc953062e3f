// A game in progress, and the moves that change it.
part games/leftover, games/move_spec, games/undo

import ./ponds { Pond }
import ./throws { Throw }
import ./water { Bounce, Cell, Radius, Surface }

pub type Game {
  pub readonly pond: Pond,
  pub readonly thrown: List<Throw>,
  // Single rings that the player is trying out, one to a cell. They don't count toward a win.
  pub readonly marks: List<Bounce>,
  // Every ring that a move has named, even one that's gone. A hidden bounce among these is found.
  pub readonly named: Set<Bounce>,
  // The moves that haven't been undone, earliest first.
  pub readonly past: List<Turn>,
}
  claim every cell: Cell { @marks.count(mark => mark.cell == cell) <= 1 }
  claim every mark in @marks { @named.has(mark) }
  claim every throw in @thrown {
    every bounce in throw.bounces { @named.has(bounce) }
  }

  // The same is true of all that an undo can bring back.
  claim every turn in @past {
    every mark in turn.marks { @named.has(mark) }
  }

  claim every turn in @past {
    every throw in turn.thrown {
      every bounce in throw.bounces { @named.has(bounce) }
    }
  }

  // Each repair leads from the throws just after its move to those just before it.
  claim every i in 1..@past.size { repairs(@past[i - 1], @past[i].thrown) }
  claim if @past.last() is some(turn) { repairs(turn, @thrown) }

pub type Move =
  | throw(Throw)
  | mark(List<Bounce>)
  | add(number: Int, List<Bounce>)  // Throws are numbered from 1.
  | split(number: Int)
  | erase_throw(number: Int)
  | erase_mark(Cell, Radius?)  // A radius, if one is given, only has to match.
  | hint(Bounce)

pub type Refusal =
  | no_such_throw(Int)
  | no_such_mark(Cell)
  | other_radius(mark: Bounce, typed: Radius)
  | nothing_to_undo

pub fn Game.new(pond: Pond) -> Game {
  claim result.pond == pond and result.thrown.is_empty() and result.marks.is_empty()
  claim result.named.is_empty() and result.past.is_empty()

  Game { pond, thrown: [], marks: [], named: Set(), past: [] }
}

pub fn Game.play(edit self, move: Move) {
  claim succeeds == allows(old self, move)
  claim if succeeds { leads_to(old self, move, self) }
  claim if fails { self == old self }

  // What a player relies on most is also said without `leads_to`, in case of a slip there.
  claim @pond == old @pond
  claim if move is :throw(throw) { succeeds and @thrown == old @thrown + [throw] }
  claim if move is :mark(_) | :hint(_) | :erase_mark(_, _) { @thrown == old @thrown }
  claim every ring in old @named { @named.has(ring) }
  claim if move is :hint(bounce) { @named.has(bounce) }
  claim if move is :mark(bounces) {
    every bounce in bounces { @named.has(bounce) }
  }

  claim if succeeds and move is :add(number, bounces) {
    every bounce in bounces_of(old self, number) + bounces {
      bounces_of(self, number).has(bounce) and @named.has(bounce)
    }
  }

  // A mark that's given in full is erased, and no other. No move is played after a win.
  claim if move is :erase_mark(cell, some(radius)) and not (old self).is_won() {
    every ring: Bounce {
      @marks.has(ring) == ((old @marks).has(ring) and ring != Bounce { cell, radius })
    }
  }

  claim if move is :erase_mark(_, _) { @named == old @named }
  claim if succeeds and @is_won() { @marks.is_empty() }

  // This comes first, so that a refused erasure doesn't pay for a copy of the marks.
  if move is :erase_mark(cell, radius) { @check_erasure(cell, radius) }

  marks = copy @marks
  repair: Repair = match move {
    :throw(throw) => {
      @name_and_unmark(throw.bounces)
      @thrown.push(throw)
      :remove_last
    }
    :add(number, bounces) => {
      at = @throw_index(number)
      longer = Throw.of(throws.widest_first(@thrown[at].bounces + bounces))
      @name_and_unmark(bounces)

      // The throw's own bounces were named before. Saying so saves the prover a long search.
      prove every bounce in longer.bounces { @named.has(bounce) }
      :replace(at, replace(edit @thrown[at], longer))
    }
    :mark(bounces) => {
      @mark(bounces)
      :nothing
    }
    :hint(bounce) => {
      @mark([bounce])
      :nothing
    }
    :split(number) => {
      at = @throw_index(number)
      @mark(@thrown[at].bounces)
      :insert(at, @thrown.remove(at))
    }
    :erase_throw(number) => {
      at = @throw_index(number)
      :insert(at, @thrown.remove(at))
    }
    :erase_mark(cell, _) => {
      @marks.retain(mark => mark.cell != cell)
      :nothing
    }
  }

  @past.push(Turn { kind: kind_of(move), marks, thrown: proof_only(old @thrown), repair })

  // A forgotten mark mustn't ripple the pond that the throws have just made flat.
  if @is_won() { @marks.clear() }
}

// What happens to bounces as they go into a throw.
fn Game.name_and_unmark(edit self, bounces: [Bounce]) {
  @marks.retain(mark => not bounces.any(bounce => bounce.cell == mark.cell))
  @named.extend(bounces)
}

fn Game.mark(edit self, bounces: [Bounce]) {
  for at, bounce in bounces {
    invariant every ring: Bounce {
      @named.has(ring) == ((old @named).has(ring) or bounces[..at].has(ring))
    }

    invariant every ring: Bounce {
      @marks.has(ring)
        == (is_last_on_its_cell(bounces[..at], ring)
          or (old @marks).has(ring) and not is_on(bounces[..at], ring.cell))
    }

    @marks.retain(mark => mark.cell != bounce.cell)
    _ = @named.add(bounce)
    @marks.push(bounce)
  }
}

// Refuses to erase a mark that isn't there, or that has another radius than the one that's given.
fn Game.check_erasure(self, cell: Cell, radius: Radius?) {
  mark = @mark_at(cell) else fail Refusal.no_such_mark(cell)
  if radius is some(typed) and typed != mark.radius { fail Refusal.other_radius(mark, typed) }
}

pub fn Game.mark_at(self, cell: Cell) -> Bounce? {
  claim (result is none) == not is_on(@marks, cell)
  claim if result is some(mark) { mark.cell == cell and @marks.has(mark) }

  @marks.first_where(mark => mark.cell == cell)
}

// Where the throw with this number is in `thrown`.
pub fn Game.throw_index(self, number: Int) -> Size {
  if not (1 <= number <= @thrown.size) { fail Refusal.no_such_throw(number) }
  number - 1
}
