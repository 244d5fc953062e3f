// What's true of a whole game, however its moves and undos are mixed. None of this runs, and
// nothing imports it, so it's proved with the whole project and not with main.stet alone.
import ./games { Game, Move, is_on, kind_of, leads_to, names, records, steps_back }
import ./hints
import ./throws
import ./water { Bounce, Cell }

// Only a move or an undo changes a game, so a history leaves out the player's other lines.
pub type Step = move(Move) | undo

// Whether these are a game's states from its start, with the steps that led from each to the next.
pub spec fn is_history(states: [Game], steps: [Step]) -> Bool {
  states.size == steps.size + 1
    and states[0] == Game.new(states[0].pond)
    and every i in 0..steps.size {
      match steps[i] {
        :move(move) => leads_to(states[i], move, states[i + 1])
        :undo => steps_back(states[i], states[i + 1])
      }
    }
}

// Where the moves are that haven't been undone after so many steps, earliest first. This goes by
// the steps alone, and not by what the game remembers of them.
spec fn standing(steps: [Step], done: Int) -> [Int] {
  claim every at in result { 0 <= at < done and at < steps.size }

  if not (0 < done <= steps.size) { return [] }
  earlier = standing(steps, done - 1)
  if steps[done - 1] is :move(_) {
    earlier + [done - 1]
  } else {
    earlier[..max(earlier.size - 1, 0)]
  }
}

pub proof fn an_undo_takes_back_the_last_move(states: [Game], steps: [Step], done: Int) {
  require is_history(states, steps), 0 <= done < steps.size, steps[done] is :undo

  claim standing(steps, done).last() is some(at)
    and states[done + 1].thrown == states[at].thrown
    and states[done + 1].marks == states[at].marks

  // It's named as the move that it was.
  claim standing(steps, done).last() is some(at)
    and steps[at] is :move(move)
    and states[done].past.last() is some(turn)
    and turn.kind == kind_of(move)

  remembers_what_stands(states, steps, done)
}

pub proof fn undos_go_back_to_the_start(states: [Game], steps: [Step]) {
  require is_history(states, steps)

  spec game = states[steps.size]
  spec is_all_undone = standing(steps, steps.size).is_empty()

  // An undo is refused only when the past is empty.
  claim game.past.is_empty() == is_all_undone
  claim if is_all_undone { game.thrown.is_empty() and game.marks.is_empty() }
  claim if is_all_undone {
    every cell: Cell { game.leftover().at(cell) == states[0].pond.picture.at(cell) }
  }

  remembers_what_stands(states, steps, steps.size)
}

proof fn remembers_what_stands(states: [Game], steps: [Step], done: Int) {
  require is_history(states, steps), 0 <= done <= steps.size

  spec game = states[done]
  spec moves = standing(steps, done)

  claim game.pond == states[0].pond
  claim game.past.size == moves.size and every i in 0..moves.size {
    steps[moves[i]] is :move(move) and records(game.past[i], states[moves[i]], move)
  }

  claim if game.past.first() is some(turn) {
    turn.thrown.is_empty() and turn.marks.is_empty()
  } else {
    game.thrown.is_empty() and game.marks.is_empty()
  }

  if done > 0 { remembers_what_stands(states, steps, done - 1) }
}

// This goes by the moves that were made, undone or not, and not by what the game remembers of them.
pub proof fn only_naming_a_bounce_finds_it(states: [Game], steps: [Step], bounce: Bounce) {
  require is_history(states, steps)

  spec game = states[steps.size]
  spec hidden = throws.all_bounces(game.pond.hidden)
  spec was_named = any step in steps { step is :move(move) and names(move, bounce) }

  // No hint is spent on a bounce that was ever named, whatever became of that ring.
  claim if was_named { hints.choose(game) != :bounce(bounce) }

  // No wrong ring that's gone from the pond keeps a bounce from having its turn.
  claim if hidden.has(bounce)
      and not was_named
      and not is_on(throws.all_bounces(game.thrown) + game.marks, bounce.cell) {
    hints.choose(game) is :bounce(given) and given.radius >= bounce.radius
  }

  // Nobody is sent to look again for a bounce that they never had.
  claim if hidden.has(bounce) and hints.choose(game) is :taken_back(_) | :all_found { was_named }

  remembers_what_was_named(states, steps, steps.size, bounce)
}

proof fn remembers_what_was_named(states: [Game], steps: [Step], done: Int, ring: Bounce) {
  require is_history(states, steps), 0 <= done <= steps.size

  claim states[done].named.has(ring)
    == any i in 0..done { steps[i] is :move(move) and names(move, ring) }

  if done > 0 { remembers_what_was_named(states, steps, done - 1, ring) }
}
