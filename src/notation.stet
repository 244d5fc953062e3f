// How cells and bounces are written: c3 is a cell, and c3:4 is a bounce there with a radius of 4.
import ./water { Bounce, Cell, Column, Radius }

const letters = "abcdefghijklmnopqrstuvwx"

// Why a word couldn't be read.
pub type Typo = not_a_cell(Text) | not_a_radius(Text) | no_radius(Cell)

pub fn column_name(column: Column) -> Str { letters[column..column + 1] }

pub fn cell_name(cell: Cell) -> Text { "{column_name(cell.column)}{cell.row + 1}" }

pub fn bounce_name(bounce: Bounce) -> Text { "{cell_name(bounce.cell)}:{bounce.radius}" }

pub fn bounce_names(bounces: [Bounce]) -> Text {
  bounces.map(bounce => bounce_name(bounce)).join(" ")
}

// Reads digits alone, with no sign.
pub fn parse_number(word: [u8]) -> Int? { Int.of(try word.to_u64()) }

fn find_cell(word: [u8]) -> Cell? {
  column = try letters.bytes.find(try word.first())
  row_number = try parse_number(word[1..])
  Cell.of(column, row_number - 1)
}

pub fn parse_cell(word: Str) -> Cell { find_cell(word) else fail Typo.not_a_cell(word) }

pub fn parse_radius(word: Str) -> Radius {
  number = parse_number(word) else fail Typo.not_a_radius(word)
  Radius.of(number) else fail Typo.not_a_radius(word)
}

// A bounce whose radius may have been left out.
pub data Landing { cell: Cell, radius: Radius? }

pub fn parse_landing(word: Str) -> Landing {
  (place, size) = word.cut(':')
  cell = parse_cell(place)
  Landing { cell, radius: if size is some(digits) { parse_radius(digits) } else { none } }
}

pub fn parse_bounce(word: Str) -> Bounce {
  Landing { cell, radius } = parse_landing(word)
  Bounce { cell, radius: radius else fail Typo.no_radius(cell) }
}
