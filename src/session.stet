// Answers one line from the player. Nothing here reads or prints.
import ./centers
import ./commands { Command }
import ./drawing { Figure }
import ./games { Game, Move, leads_to }
import ./hints
import ./messages
import ./notation { Landing }
import ./throws { Throw }
import ./trails { Trail }
import ./water { Bounce, Cell, Surface }

pub type Outcome = continues | refused | won | left

// The figure, if there is one, goes above the text.
pub data Reply { figure: Figure? = none, text: Text = "", outcome: Outcome = :continues }

const middle = Cell { column: water.width / 2 - 1, row: water.depth / 2 - 1 }

fn look(game: Game) -> Reply {
  Reply {
    figure: :heights(game.leftover()),
    text: messages.status(game),
    outcome: if game.is_won() { :won } else { :continues },
  }
}

fn play(edit game: Game, move: Move) -> Reply {
  game.play(move)
  look(game)
}

// A bounce that's revealed is marked too, so it counts as found and is never revealed again.
fn give_hint(edit game: Game) -> Reply {
  claim if hints.choose(old game) is :bounce(bounce) { game.named.has(bounce) }

  hint = hints.choose(game)
  :bounce(bounce) = hint else return Reply { text: messages.hint(hint) }
  reply = play(edit game, :hint(bounce))
  Reply { ..reply, text: "{messages.hint(hint)}\n{reply.text}" }
}

fn undo(edit game: Game) -> Reply {
  kind = game.undo()
  reply = look(game)
  Reply { ..reply, text: "{messages.undone(kind)}\n{reply.text}" }
}

fn follow(game: Game, bounces: [Bounce]) -> Reply {
  trail = trails.follow(bounces, game.pond.level.max_radius)
  text = messages.trail(trail)
  if trail.fitting.is_empty() { return Reply { text } }
  Reply { figure: :trail(game.leftover(), trail), text }
}

// A radius that's left out comes from the mark on that cell.
fn with_radius(game: Game, landing: Landing) -> Bounce {
  if landing.radius is some(radius) { return Bounce { cell: landing.cell, radius } }
  game.mark_at(landing.cell) else fail notation.Typo.no_radius(landing.cell)
}

// Whether the bounces are the ones that the player typed, with the marks filling in for any radius.
spec fn are_as_typed(bounces: [Bounce], landings: [Landing], marks: [Bounce]) -> Bool {
  bounces.size == landings.size and every i in 0..landings.size {
    bounces[i].cell == landings[i].cell
      and if landings[i].radius is some(radius) {
        bounces[i].radius == radius
      } else {
        marks.has(bounces[i])
      }
  }
}

fn with_radii(game: Game, landings: [Landing]) -> List<Bounce> {
  claim if succeeds { are_as_typed(result, landings, game.marks) }

  // A cell holds one mark, so there's no other way to read the line that might be legal.
  claim every other: List<Bounce> {
    if are_as_typed(other, landings, game.marks) { succeeds and other == result }
  }

  landings.map(landing => with_radius(game, landing))
}

// Whether the command asks for these bounces to be judged as a throw.
spec fn proposes(game: Game, command: Command, bounces: [Bounce]) -> Bool {
  match command {
    :throw(landings) => are_as_typed(bounces, landings, game.marks)
    :add(number, landings) => any added: List<Bounce> {
      are_as_typed(added, landings, game.marks)
        and throws.is_widest_first(bounces, games.bounces_of(game, number) + added)
    }
    else => false
  }
}

spec fn asks_for(game: Game, command: Command, trail: Trail) -> Bool {
  max_radius = game.pond.level.max_radius
  match command {
    :follow(landings) => any bounces: List<Bounce> {
      are_as_typed(bounces, landings, game.marks) and trails.is_trail(trail, bounces, max_radius)
    }
    :follow_throw(number) => trails.is_trail(trail, games.bounces_of(game, number), max_radius)
    else => false
  }
}

spec fn can_obey(game: Game, command: Command) -> Bool {
  match command {
    :follow(landings) => any bounces: List<Bounce> { are_as_typed(bounces, landings, game.marks) }
    :follow_throw(number) => 1 <= number <= game.thrown.size
    :throw(landings) => any throw: Throw { are_as_typed(throw.bounces, landings, game.marks) }
    :add(number, landings) => any bounces: List<Bounce> {
      are_as_typed(bounces, landings, game.marks) and games.allows(game, :add(number, bounces))
    }
    :split(number) => games.allows(game, :split(number))
    :erase_mark(landing) => games.allows(game, :erase_mark(landing.cell, landing.radius))
    :erase_throw(number) => games.allows(game, :erase_throw(number))
    :undo => not game.past.is_empty()
    else => true
  }
}

// All that a command does to a game.
spec fn obeys(before: Game, command: Command, after: Game) -> Bool {
  match command {
    :mark(bounces) => leads_to(before, :mark(bounces), after)
    :throw(landings) => after.thrown.last() is some(throw)
      and are_as_typed(throw.bounces, landings, before.marks)
      and leads_to(before, :throw(throw), after)
    :add(number, landings) => any bounces: List<Bounce> {
      are_as_typed(bounces, landings, before.marks)
        and leads_to(before, :add(number, bounces), after)
    }
    :split(number) => leads_to(before, :split(number), after)
    :erase_mark(landing) => leads_to(before, :erase_mark(landing.cell, landing.radius), after)
    :erase_throw(number) => leads_to(before, :erase_throw(number), after)
    :undo => games.steps_back(before, after)
    :hint if hints.choose(before) is :bounce(bounce) => leads_to(before, :hint(bounce), after)
    else => after == before
  }
}

spec fn is_right_figure(figure: Figure?, before: Game, command: Command, after: Game) -> Bool {
  match command {
    :hint if hints.choose(before) is not :bounce(_) => figure is none
    :mark(_)
      | :throw(_)
      | :add(_, _)
      | :split(_)
      | :erase_mark(_)
      | :erase_throw(_)
      | :undo
      | :hint
      | :look => figure is some(:heights(shown)) and games.is_leftover(shown, after)
    :follow(_) | :follow_throw(_) => match figure {
      some(:trail(shown, trail)) => games.is_leftover(shown, after)
        and asks_for(before, command, trail)
        and not trail.fitting.is_empty()
      none => any trail: Trail {
        asks_for(before, command, trail) and trail.fitting.is_empty()
      }
      else => false
    }
    :centers => figure is some(:centers(shown))
      and every cell: Cell { centers.is_center(shown.at(cell), after, cell) }
    :picture => figure == Figure.heights(after.pond.picture)
    :ring(radius) => figure is some(:heights(shown)) and every cell: Cell {
      shown.at(cell) == Bounce { cell: middle, radius }.height_at(cell)
    }
    :help | :give_up | :quit => figure is none
  }
}

fn carry_out(edit game: Game, command: Command) -> Reply {
  claim succeeds == can_obey(old game, command)
  claim if succeeds { obeys(old game, command, game) }
  claim if succeeds { is_right_figure(result.figure, old game, command, game) }

  match command {
    :mark(bounces) => play(edit game, :mark(bounces))
    :follow(landings) => follow(game, with_radii(game, landings))
    :follow_throw(number) => follow(game, game.thrown[game.throw_index(number)].bounces)
    :throw(landings) => play(edit game, :throw(Throw.of(with_radii(game, landings))))
    :add(number, landings) => {
      _ = game.throw_index(number)  // A missing throw is reported before a missing radius.
      play(edit game, :add(number, with_radii(game, landings)))
    }
    :split(number) => play(edit game, :split(number))
    :erase_mark(landing) => play(edit game, :erase_mark(landing.cell, landing.radius))
    :erase_throw(number) => play(edit game, :erase_throw(number))
    :undo => undo(edit game)
    :hint => give_hint(edit game)
    :look => look(game)
    :centers => Reply { figure: :centers(centers.of(game)), text: messages.status(game) }
    :picture => Reply {
      figure: :heights(game.pond.picture),
      text: "The picture as it was at the start.",
    }
    :ring(radius) => {
      bounce = Bounce { cell: middle, radius }
      Reply {
        figure: :heights(Surface.of([bounce])),
        text: "The ring {notation.bounce_name(bounce)} alone.",
      }
    }
    :help => Reply { text: messages.help() }
    :give_up => Reply { text: messages.solution(game.pond), outcome: :left }
    :quit => Reply { outcome: :left }
  }
}

pub fn respond(edit game: Game, line: Str) -> Reply {
  // The hint, trail, undone move or foul that's put into words is the one that was worked out for
  // this line.
  claim before messages.hint(given) { given == hints.choose(old game) }
  claim before messages.trail(found) {
    (commands.parse(line) catch _ { none }) is some(command) and asks_for(old game, command, found)
  }

  claim before messages.undone(kind) { (old game).past.last() is some(turn) and kind == turn.kind }

  claim before messages.foul(foul) {
    any Throw.of(bounces) failed found {
      found == foul
        and (commands.parse(line) catch _ { none }) is some(command)
        and proposes(old game, command, bounces)
    }
  }

  claim if (commands.parse(line) catch _ { none }) is some(command) {
    if can_obey(old game, command) {
      result.outcome != :refused
        and obeys(old game, command, game)
        and is_right_figure(result.figure, old game, command, game)
        and (result.outcome is :left) == (command is :give_up | :quit)
    } else {
      result.outcome == :refused
    }
  } else {
    game == old game and result.figure is none and result.outcome is :continues | :refused
  }

  claim game.pond == (old game).pond
  claim every ring in (old game).named { game.named.has(ring) }
  claim if result.outcome is :refused { game == old game and result.figure is none }
  claim if not (old game).is_won() { (result.outcome is :won) == game.is_won() }

  {
    command = commands.parse(line) else return Reply {}
    carry_out(edit game, command)
  } catch e {
    text = match e {
      notation.Typo(typo) => messages.typo(typo)
      commands.Mistake(mistake) => messages.mistake(mistake)
      throws.Foul(foul) => messages.foul(foul)
      games.Refusal(refusal) => messages.refusal(refusal)
    }

    Reply { text, outcome: :refused }
  }
}
