// What the tests of several subjects share.
import ./games { Game }
import ./notation
import ./ponds { Pond }
import ./throws { Throw }
import ./water { Bounce, Cell, Column, Radius, Row }

pub fn ring(column: Column, row: Row, radius: Radius) -> Bounce {
  Bounce { cell: Cell { column, row }, radius }
}

// Reads bounces as a player writes them, as in "p10:3 j10:2".
pub fn parse_bounces(line: Str) -> List<Bounce> {
  line.words().map(word => notation.parse_bounce(word))
}

// A hard game that hides one throw along each path.
pub fn game_hiding(paths: [List<Bounce>]) -> Game {
  hidden = paths.map(path => Throw.of(path))
  Game.new(Pond.of(:hard, hidden) else panic("these throws make no pond"))
}

// Hides the throws of easy pond 3, which README.md shows, but at the hard level. That only lets
// `follow` list wider rings.
pub fn sample_game() -> Game {
  game_hiding([parse_bounces("p10:3 j10:2 h10:1"), parse_bounces("u7:3 u13:2 u16:1")])
}

expect sample_game().pond.hidden == ponds.generate(:easy, 3).hidden

// Chooses one of a pond's hidden stones or bounces, modulo their number. No pond has more than 16.
pub type Pick = Int where 0 <= it < 16
