// Answers one line from the player. Nothing here reads or prints. Callers use `respond`, in
// session/promises.stet, which is `answer` with all that's promised of it.
part session/promises

import ./centers
import ./commands { Command }
import ./drawing { Figure }
import ./games { Game, Move, leads_to }
import ./hints
import ./messages
import ./notation { Landing }
import ./throws { Throw }
import ./trails { Trail }
import ./water { Bounce, Cell, Surface }

pub type Outcome = continues | refused | won | left

// The figure, if there is one, goes above the text.
pub data Reply { figure: Figure? = none, text: Text = "", outcome: Outcome = :continues }

const middle = Cell { column: water.width / 2 - 1, row: water.depth / 2 - 1 }

fn answer(edit game: Game, line: Str) -> Reply {
  {
    command = commands.parse(line) else return Reply {}
    carry_out(edit game, command)
  } catch e {
    text = match e {
      notation.Typo(typo) => messages.typo(typo)
      commands.Mistake(mistake) => messages.mistake(mistake)
      throws.Foul(foul) => messages.foul(foul)
      games.Refusal(refusal) => messages.refusal(refusal)
    }

    Reply { text, outcome: :refused }
  }
}

fn carry_out(edit game: Game, command: Command) -> Reply {
  claim succeeds == can_obey(old game, command)
  claim if succeeds { obeys(old game, command, game) }
  claim if succeeds { is_right_figure(result.figure, old game, command, game) }

  match command {
    :mark(bounces) => play(edit game, :mark(bounces))
    :follow(landings) => follow(game, with_radii(game, landings))
    :follow_throw(number) => follow(game, game.thrown[game.throw_index(number)].bounces)
    :throw(landings) => play(edit game, :throw(Throw.of(with_radii(game, landings))))
    :add(number, landings) => {
      _ = game.throw_index(number)  // A missing throw is reported before a missing radius.
      play(edit game, :add(number, with_radii(game, landings)))
    }
    :split(number) => play(edit game, :split(number))
    :erase_mark(landing) => play(edit game, :erase_mark(landing.cell, landing.radius))
    :erase_throw(number) => play(edit game, :erase_throw(number))
    :undo => undo(edit game)
    :hint => give_hint(edit game)
    :look => look(game)
    :centers => Reply { figure: :centers(centers.of(game)), text: messages.status(game) }
    :picture => Reply {
      figure: :heights(game.pond.picture),
      text: "The picture as it was at the start.",
    }
    :ring(radius) => {
      bounce = Bounce { cell: middle, radius }
      Reply {
        figure: :heights(Surface.of([bounce])),
        text: "The ring {notation.bounce_name(bounce)} alone.",
      }
    }
    :help => Reply { text: messages.help() }
    :give_up => Reply { text: messages.solution(game.pond), outcome: :left }
    :quit => Reply { outcome: :left }
  }
}

fn play(edit game: Game, move: Move) -> Reply {
  game.play(move)
  look(game)
}

fn look(game: Game) -> Reply {
  Reply {
    figure: :heights(game.leftover()),
    text: messages.status(game),
    outcome: if game.is_won() { :won } else { :continues },
  }
}

// The news goes between the figure and the status.
fn Reply.with_news(take self, news: Str) -> Reply { Reply { ..self, text: "{news}\n{@text}" } }

fn undo(edit game: Game) -> Reply {
  kind = game.undo()
  look(game).with_news(messages.undone(kind))
}

// A bounce that's revealed is marked too, so it counts as found and is never revealed again.
fn give_hint(edit game: Game) -> Reply {
  claim if hints.choose(old game) is :bounce(bounce) { game.named.has(bounce) }

  hint = hints.choose(game)
  :bounce(bounce) = hint else return Reply { text: messages.hint(hint) }
  play(edit game, :hint(bounce)).with_news(messages.hint(hint))
}

fn follow(game: Game, bounces: [Bounce]) -> Reply {
  trail = trails.follow(bounces, game.pond.level.max_radius)
  text = messages.trail(trail)
  if trail.fitting.is_empty() { return Reply { text } }
  Reply { figure: :trail(game.leftover(), trail), text }
}

fn with_radii(game: Game, landings: [Landing]) -> List<Bounce> {
  claim if succeeds { are_as_typed(result, landings, game.marks) }

  // A cell holds one mark, so there's no other way to read the line that might be legal.
  claim every other: List<Bounce> {
    if are_as_typed(other, landings, game.marks) { succeeds and other == result }
  }

  landings.map(landing => with_radius(game, landing))
}

// A radius that's left out comes from the mark on that cell.
fn with_radius(game: Game, landing: Landing) -> Bounce {
  if landing.radius is some(radius) { return Bounce { cell: landing.cell, radius } }
  game.mark_at(landing.cell) else fail notation.Typo.no_radius(landing.cell)
}
