// Read the Ripples: work out where skipped stones bounced from a picture of their rings.
import cli
import ./drawing
import ./ponds { Level }

// Work out where skipped stones bounced from one frozen picture of their rings.
data Options {
  level: Level = :easy,  // how tangled the ripples are
  pond: u32?,            // which pond to play, in place of a random one
}

Options is cli.Cli { level as "--level", pond as "--pond NUMBER" }

const random_ponds = 99_999  // A random pond's number is short enough to pass on to a friend.

fn main() -> u8 {
  options = cli.read<Options>("ripples") catch e { return cli.report(e) }
  number = options.pond else u32(1 + Random.below(random_ponds))
  Console.print("Read the Ripples: {options.level.name} pond {number}")
  Console.print(drawing.draw(ponds.generate(options.level, number).picture))
  0
}
