// Read the Ripples: work out where skipped stones bounced from a picture of their rings.
must not panic

import cli
import io
import unix { Terminal }
import ./drawing { Ink, Figure }
import ./games { Game }
import ./messages
import ./ponds { Level }
import ./session { Reply }

// Work out where skipped stones bounced from one frozen picture of their rings.
data Options {
  level: Level = :easy,  // how tangled the ripples are
  pond: u32?,            // which pond to play, in place of a random one
}

Options is cli.Cli { level as "--level", pond as "--pond NUMBER" }

const random_ponds = 99_999  // A random pond's number is short enough to pass on to a friend.

fn ink() -> Ink {
  is_turned_off = Env.get("NO_COLOR") is some(value) and not value.is_empty()
  is_dumb = Env.get("TERM") is some(name) and name == "dumb"
  if Terminal.is_terminal(:output) and not is_turned_off and not is_dumb {
    :colored
  } else {
    :plain
  }
}

fn show(reply: Reply) {
  if reply.figure is some(figure) { Console.print("\n{drawing.draw(figure, ink())}\n") }
  if not reply.text.is_empty() { Console.print(reply.text) }
}

// Plays until the game is over or the input ends.
fn play(level: Level, number: u32) {
  // The game opens with its pond's picture, and then shows only the reply to the latest line.
  claim before show(reply) {
    if session.respond never called {
      any ponds.generate(chosen_level, chosen_number) returned pond {
        (chosen_level, chosen_number) == (level, number)
          and reply.figure == Figure.heights(pond.picture)
      }
    } else {
      last session.respond returned reply
    }
  }

  // Every line is played on the pond that was asked for.
  claim before session.respond(current, _) {
    any ponds.generate(chosen_level, chosen_number) returned pond {
      (chosen_level, chosen_number) == (level, number) and current.pond == pond
    }
  }

  var game = Game.new(ponds.generate(level, number)), input = io.stdin()
  Console.print(messages.opening(number, game.pond))
  show(Reply { figure: :heights(game.pond.picture), text: messages.first_advice })
  while input.read_line() is some(line) {
    reply = session.respond(edit game, line.utf8_lossy())
    show(reply)
    if reply.outcome is :won | :left { return }
  }
}

fn main() -> u8 {
  options = cli.read<Options>("ripples") catch e { return cli.report(e) }
  number = options.pond else u32(1 + Random.below(random_ponds))
  play(options.level, number) catch e { return io.report(1, "ripples: {e}") }
  0
}
