// What's promised of the reply to any line. The code that keeps these promises is in session.stet.
part of session

pub fn respond(edit game: Game, line: Str) -> Reply {
  // This is none for a line that's blank or can't be read.
  spec asked = commands.parse(line) catch _ { none }

  claim if asked is some(command) {
    if can_obey(old game, command) {
      result.outcome != :refused
        and obeys(old game, command, game)
        and is_right_figure(result.figure, old game, command, game)
        and (result.outcome is :left) == (command is :give_up | :quit)
    } else {
      result.outcome == :refused
    }
  } else {
    game == old game and result.figure is none and result.outcome is :continues | :refused
  }

  // What a player relies on most is also said without the spec functions.
  claim game.pond == (old game).pond
  claim every ring in (old game).named { game.named.has(ring) }
  claim if result.outcome is :refused { game == old game and result.figure is none }
  claim if not (old game).is_won() { (result.outcome is :won) == game.is_won() }

  // The hint, trail, undone move or foul that's put into words is the one that was worked out for
  // this line.
  claim before messages.hint(given) { given == hints.choose(old game) }
  claim before messages.trail(found) {
    asked is some(command) and asks_for(old game, command, found)
  }

  claim before messages.undone(kind) { (old game).past.last() is some(turn) and kind == turn.kind }

  claim before messages.foul(foul) {
    any Throw.of(bounces) failed found {
      found == foul and asked is some(command) and proposes(old game, command, bounces)
    }
  }

  answer(edit game, line)
}

spec fn can_obey(game: Game, command: Command) -> Bool {
  match command {
    :follow(landings) => any bounces: List<Bounce> { are_as_typed(bounces, landings, game.marks) }
    :follow_throw(number) => 1 <= number <= game.thrown.size
    :throw(landings) => any throw: Throw { are_as_typed(throw.bounces, landings, game.marks) }
    :add(number, landings) => any bounces: List<Bounce> {
      are_as_typed(bounces, landings, game.marks) and games.allows(game, :add(number, bounces))
    }
    :split(number) => games.allows(game, :split(number))
    :erase_mark(landing) => games.allows(game, :erase_mark(landing.cell, landing.radius))
    :erase_throw(number) => games.allows(game, :erase_throw(number))
    :undo => not game.past.is_empty()
    else => true
  }
}

// All that a command does to a game.
spec fn obeys(before: Game, command: Command, after: Game) -> Bool {
  match command {
    :mark(bounces) => leads_to(before, :mark(bounces), after)
    :throw(landings) => after.thrown.last() is some(throw)
      and are_as_typed(throw.bounces, landings, before.marks)
      and leads_to(before, :throw(throw), after)
    :add(number, landings) => any bounces: List<Bounce> {
      are_as_typed(bounces, landings, before.marks)
        and leads_to(before, :add(number, bounces), after)
    }
    :split(number) => leads_to(before, :split(number), after)
    :erase_mark(landing) => leads_to(before, :erase_mark(landing.cell, landing.radius), after)
    :erase_throw(number) => leads_to(before, :erase_throw(number), after)
    :undo => games.steps_back(before, after)
    :hint if hints.choose(before) is :bounce(bounce) => leads_to(before, :hint(bounce), after)
    else => after == before
  }
}

spec fn is_right_figure(figure: Figure?, before: Game, command: Command, after: Game) -> Bool {
  match command {
    :hint if hints.choose(before) is not :bounce(_) => figure is none
    :mark(_)
      | :throw(_)
      | :add(_, _)
      | :split(_)
      | :erase_mark(_)
      | :erase_throw(_)
      | :undo
      | :hint
      | :look => figure is some(:heights(shown)) and games.is_leftover(shown, after)
    :follow(_) | :follow_throw(_) => match figure {
      some(:trail(shown, trail)) => games.is_leftover(shown, after)
        and asks_for(before, command, trail)
        and not trail.fitting.is_empty()
      none => any trail: Trail {
        asks_for(before, command, trail) and trail.fitting.is_empty()
      }
      else => false
    }
    :centers => figure is some(:centers(shown))
      and every cell: Cell { centers.is_center(shown.at(cell), after, cell) }
    :picture => figure == Figure.heights(after.pond.picture)
    :ring(radius) => figure is some(:heights(shown)) and every cell: Cell {
      shown.at(cell) == Bounce { cell: middle, radius }.height_at(cell)
    }
    :help | :give_up | :quit => figure is none
  }
}

spec fn asks_for(game: Game, command: Command, trail: Trail) -> Bool {
  max_radius = game.pond.level.max_radius
  match command {
    :follow(landings) => any bounces: List<Bounce> {
      are_as_typed(bounces, landings, game.marks) and trails.is_trail(trail, bounces, max_radius)
    }
    :follow_throw(number) => trails.is_trail(trail, games.bounces_of(game, number), max_radius)
    else => false
  }
}

// Whether the command asks for these bounces to be judged as a throw.
spec fn proposes(game: Game, command: Command, bounces: [Bounce]) -> Bool {
  match command {
    :throw(landings) => are_as_typed(bounces, landings, game.marks)
    :add(number, landings) => any added: List<Bounce> {
      are_as_typed(added, landings, game.marks)
        and throws.is_widest_first(bounces, games.bounces_of(game, number) + added)
    }
    else => false
  }
}

// Whether the bounces are the ones that the player typed, with the marks filling in for any radius.
spec fn are_as_typed(bounces: [Bounce], landings: [Landing], marks: [Bounce]) -> Bool {
  bounces.size == landings.size and every i in 0..landings.size {
    bounces[i].cell == landings[i].cell
      and if landings[i].radius is some(radius) {
        bounces[i].radius == radius
      } else {
        marks.has(bounces[i])
      }
  }
}
