// The pond's cells, the ring that a bounce makes, and how rings add up.

// With its labels, a pond this wide is drawn within 80 columns. A height or a throw's number of two
// digits widens every cell, and then it takes 102.
pub const width = 24
pub const depth = 16
pub const max_radius = 9

pub type Column = Int where 0 <= it < width
pub type Row = Int where 0 <= it < depth
pub type Radius = Int where 1 <= it <= max_radius

pub data Cell { column: Column, row: Row }

// A place where a stone touched the water, and how far the crest of its ring has spread.
pub data Bounce { cell: Cell, radius: Radius }

// Returns none for a place that's off the pond.
pub fn Cell.of(column: Int, row: Int) -> Cell? {
  Cell { column: try Column.of(column), row: try Row.of(row) }
}

pub fn Cell.squared_distance(self, other: Cell) -> Int {
  across = other.column - @column
  down = other.row - @row
  across * across + down * down
}

// Whether the distance between two cells, rounded to the nearest whole number, is `distance`.
spec fn is_about(from: Cell, to: Cell, distance: Int) -> Bool {
  across_in_halves = 2 * (to.column - from.column)
  down_in_halves = 2 * (to.row - from.row)
  squared = across_in_halves * across_in_halves + down_in_halves * down_in_halves
  low = max(2 * distance - 1, 0)
  high = 2 * distance + 1
  low * low <= squared < high * high
}

// A ring is a crest of 1 at its radius, with a trough of -1 just inside it.
pub fn Bounce.height_at(self, cell: Cell) -> Int {
  claim -1 <= result <= 1
  claim (result == 1) == is_about(@cell, cell, @radius)
  claim (result == -1) == is_about(@cell, cell, @radius - 1)

  // A distance rounds to at most r just when its square is at most r(r + 1).
  squared = @cell.squared_distance(cell)
  if squared > @radius * (@radius + 1) { return 0 }
  if squared > (@radius - 1) * @radius { return 1 }
  if @radius == 1 or squared > (@radius - 2) * (@radius - 1) { -1 } else { 0 }
}

// Cells are kept row by row.
fn cell_at(index: Int) -> Cell {
  require 0 <= index < width * depth

  Cell { column: index % width, row: index / width }
}

fn Cell.index(self) -> Int { @row * width + @column }

pub fn all_cells() -> List<Cell> {
  claim every cell: Cell { result.has(cell) } by { prove result[cell.index()] == cell }

  List.filled_by(width * depth, i => cell_at(i))
}

// A value for every cell.
pub type Grid<T> { pub readonly values: List<T> } where values.size == width * depth

pub fn Grid.of(value_at: fn(Cell) -> T) -> Grid<T> {
  Grid { values: List.filled_by(width * depth, i => value_at(cell_at(i))) }
}

pub fn Grid.at(self, cell: Cell) -> read T { @values[cell.index()] }

// The height of the water in every cell.
pub type Surface { heights: Grid<Int> }

pub fn Surface.of(bounces: [Bounce]) -> Surface {
  claim result.is_within(bounces.size)
  claim every cell: Cell {
    result.at(cell) == bounces.sum(bounce => bounce.height_at(cell))
  }

  Surface { heights: Grid.of(cell => bounces.sum(bounce => bounce.height_at(cell))) }
}

pub fn Surface.at(self, cell: Cell) -> Int { @heights.at(cell) }

pub fn Surface.is_within(self, limit: Int) -> Bool {
  require limit >= 0

  @heights.values.all(height => -limit <= height <= limit)
}

pub fn Surface.is_flat(self) -> Bool {
  claim result == every cell: Cell { @at(cell) == 0 }

  all_cells().all(cell => @at(cell) == 0)
}

// How many cells aren't flat.
pub fn Surface.rippled_cells(self) -> Size { @heights.values.count(height => height != 0) }

pub fn Surface.minus(self, other: Surface) -> Surface {
  // This rules out overflow. A ring adds at most 1 to a height, and no list holds this many rings.
  require @is_within(1 << 61), other.is_within(1 << 61)

  claim every cell: Cell { result.at(cell) == @at(cell) - other.at(cell) }
  claim if @is_within(1 << 60) and other.is_within(1 << 60) { result.is_within(1 << 61) }

  Surface { heights: Grid.of(cell => @at(cell) - other.at(cell)) }
}
