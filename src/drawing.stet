// Draws the water as lines of text.
import ./notation { column_name }
import ./water { Cell, Surface }

// A lone sign stands for 1 or -1, which keeps the rings easy to see.
fn height_text(height: Int) -> Text {
  match height {
    0 => "."
    1 => "+"
    -1 => "-"
    else => if height > 0 { "+{height}" } else { "{height}" }
  }
}

// Every cell is as wide as the widest needs, so that the columns always line up.
fn cell_width(surface: Surface) -> Size {
  var widest = 2
  for row in 0..water.depth {
    for column in 0..water.width {
      widest = max(widest, height_text(surface.at(Cell { column, row })).size)
    }
  }

  widest + 1
}

pub fn draw(surface: Surface) -> Text {
  width = cell_width(surface)
  var heading = "  "
  for column in 0..water.width { heading.add(column_name(column).pad_start(width)) }

  var lines: List<Text> = [heading]
  for row in 0..water.depth {
    var line = "{row + 1}".pad_start(2)
    for column in 0..water.width {
      line.add(height_text(surface.at(Cell { column, row })).pad_start(width))
    }

    lines.push("{line}  {row + 1}")
  }

  lines.push(heading)
  lines.join("\n")
}
