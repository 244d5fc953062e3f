// Draws the water as lines of text.
import ./notation { column_name }
import ./water { Cell, Surface }

// A lone sign stands for 1 or -1, which keeps the rings easy to see.
fn height_text(height: Int) -> Text {
  match height {
    0 => "."
    1 => "+"
    -1 => "-"
    else => if height > 0 { "+{height}" } else { "{height}" }
  }
}

pub type Ink = plain | colored

// The terminal's code for each color: crests are warm, troughs are cool and flat water is dim.
table color(height: Int) -> Str {
  0    => "2"
  1    => "33"
  -1   => "36"
  2..  => "1;31"
  else => "1;34"
}

fn cell_text(height: Int, width: Size, ink: Ink) -> Text {
  text = height_text(height).pad_start(width)
  match ink {
    :plain => text
    :colored => "\u{1b}[{color(height)}m{text}\u{1b}[0m"
  }
}

// Every cell is as wide as the widest needs, so that the columns always line up.
fn cell_width(surface: Surface) -> Size {
  var widest = 2
  for row in 0..water.depth {
    for column in 0..water.width {
      widest = max(widest, height_text(surface.at(Cell { column, row })).size)
    }
  }

  widest + 1
}

pub fn draw(surface: Surface, ink: Ink = :plain) -> Text {
  width = cell_width(surface)
  var heading = "  "
  for column in 0..water.width { heading.add(column_name(column).pad_start(width)) }

  var lines: List<Text> = [heading]
  for row in 0..water.depth {
    var line = "{row + 1}".pad_start(2)
    for column in 0..water.width {
      line.add(cell_text(surface.at(Cell { column, row }), width, ink))
    }

    lines.push("{line}  {row + 1}")
  }

  lines.push(heading)
  lines.join("\n")
}
