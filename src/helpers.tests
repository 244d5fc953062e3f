// What the tests of several subjects share.
import ./drawing
import ./games { Game }
import ./notation
import ./ponds { Level, Pond }
import ./session { Outcome, Reply, respond }
import ./throws { Throw }
import ./water { Bounce, Cell, Column, Radius, Row }

pub fn ring(column: Column, row: Row, radius: Radius) -> Bounce {
  Bounce { cell: Cell { column, row }, radius }
}

// Reads bounces as a player writes them, as in "p10:3 j10:2".
pub fn parse_bounces(line: Str) -> List<Bounce> {
  line.words().map(word => notation.parse_bounce(word))
}

// A hard game that hides one throw along each path.
pub fn game_hiding(paths: [List<Bounce>]) -> Game {
  hidden = paths.map(path => Throw.of(path))
  Game.new(Pond.of(:hard, hidden) else panic("these throws make no pond"))
}

// Hides the throws of easy pond 3, which README.md shows, but at the hard level. That only lets
// `follow` list wider rings.
pub fn sample_game() -> Game {
  game_hiding([parse_bounces("p10:3 j10:2 h10:1"), parse_bounces("u7:3 u13:2 u16:1")])
}

expect sample_game().pond.hidden == ponds.generate(:easy, 3).hidden

// Sets a game up, with `;` between the lines. The test fails if one is refused or ends the game,
// unless that outcome is allowed.
pub fn play_lines(edit game: Game, lines: Str, allowing: Outcome? = none) {
  for line in lines.split(';') {
    outcome = respond(edit game, line).outcome
    expect outcome == :continues or outcome == allowing
  }
}

// The text that a new game prints for the lines, refusals included, without anything that's drawn.
pub fn answers(level: Level, number: u32, lines: Str) -> Text {
  var game = Game.new(ponds.generate(level, number))
  lines.split(';').map(line => respond(edit game, line).text).join("\n")
}

pub fn drawn(reply: Reply) -> Text { drawing.draw(reply.figure else panic("nothing is drawn")) }

// Chooses one of a pond's hidden stones or bounces, modulo their number. No pond has more than 16.
pub type Pick = Int where 0 <= it < 16
