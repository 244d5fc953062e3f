// Read the Ripples: work out where skipped stones bounced from a picture of their rings.
import ./drawing
import ./water { Bounce, Cell, Surface }

fn main() -> u8 {
  bounce = Bounce { cell: Cell { column: 11, row: 7 }, radius: 4 }
  Console.print(drawing.draw(Surface.of([bounce])))
  0
}
