// Draws the water as lines of text.
import ./centers { Center }
import ./notation { column_name }
import ./trails { Trail }
import ./water { Cell, Grid, Surface }

// Anything that's drawn. "The picture" means just one of these, the heights that a pond opens with.
pub type Figure = heights(Surface) | trail(Surface, Trail) | centers(Grid<Center>)

// A lone sign stands for 1 or -1, which keeps the rings easy to see.
fn height_text(height: Int) -> Text {
  match height {
    0 => "."
    1 => "+"
    -1 => "-"
    else => if height > 0 { "+{height}" } else { "{height}" }
  }
}

pub type Ink = plain | colored

// The terminal's code for each color: crests are warm, troughs are cool and flat water is dim.
table color(height: Int) -> Str {
  0    => "2"
  1    => "33"
  -1   => "36"
  2..  => "1;31"
  else => "1;34"
}

// No height has either of these colors.
table Flag | sign: Str | color: Str {
  given    | "*"       | "1;32"
  fitting  | "?"       | "1;35"
}

fn flag_at(trail: Trail, cell: Cell) -> Flag? {
  if trail.given.any(bounce => bounce.cell == cell) { return :given }
  if trail.fitting.any(bounce => bounce.cell == cell) { :fitting } else { none }
}

// What one cell shows.
data Symbol { text: Text, color: Str, flag: Flag? = none }

fn height_symbol(height: Int) -> Symbol {
  Symbol { text: height_text(height), color: color(height) }
}

const bold = "1"

fn symbol_at(figure: Figure, cell: Cell) -> Symbol {
  match figure {
    :heights(surface) => height_symbol(surface.at(cell))
    :trail(surface, trail) => Symbol {
      ..height_symbol(surface.at(cell)),
      flag: flag_at(trail, cell),
    }
    :centers(grid) => match grid.at(cell) {
      :mark(radius) => Symbol { text: "{radius}", color: bold }
      :throw(number) => Symbol { text: "#{number}", color: bold }
      :nothing => height_symbol(0)
    }
  }
}

fn inked(take text: Text, code: Str, ink: Ink) -> Text {
  match ink {
    :plain => text
    :colored => "\u{1b}[{code}m{text}\u{1b}[0m"
  }
}

// A flag takes the place of the space just before the text.
fn cell_text(symbol: Symbol, width: Size, ink: Ink) -> Text {
  flag = symbol.flag else return inked(symbol.text.pad_start(width), symbol.color, ink)
  inked(flag.sign.pad_start(width - symbol.text.size), flag.color, ink)
    + inked(symbol.text, symbol.color, ink)
}

// Every cell is as wide as the widest needs, so that the columns always line up.
fn cell_width(symbols: Grid<Symbol>) -> Size {
  var widest = 2
  for symbol in symbols.values { widest = max(widest, symbol.text.size) }
  widest + 1
}

pub fn draw(figure: Figure, ink: Ink = :plain) -> Text {
  symbols = Grid.of(cell => symbol_at(figure, cell))
  width = cell_width(symbols)
  var heading = "  "
  for column in 0..water.width { heading.add(column_name(column).pad_start(width)) }

  var lines: List<Text> = [heading]
  for row in 0..water.depth {
    var line = "{row + 1}".pad_start(2)
    for column in 0..water.width {
      line.add(cell_text(symbols.at(Cell { column, row }), width, ink))
    }

    lines.push("{line}  {row + 1}")
  }

  lines.push(heading)
  lines.join("\n")
}
