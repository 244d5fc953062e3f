// Hints, as the player gets them.
import ../games { Game }
import ../helpers { Pick, answers, play_lines, sample_game }
import ../notation
import ../ponds { Level }
import ../session { Reply, respond }
import ../throws
import ../water { Bounce, Radius }

// The hint once every bounce is found and no ring is wrong.
fn last_hint(missing: Int) -> Text {
  so_many_are = match missing {
    0 => return "Hint: you've found every bounce. Each belongs in exactly one throw."
    1 => "1 is"
    else => "{missing} are"
  }

  """
    Hint: you've found every bounce, but {so_many_are} no longer on the pond.
    Look again at the rings that you erased, replaced or undid.
    """
}

table Spot | cell: Str {
  first    | "p10"
  second   | "j10"
  third    | "h10"
  other    | "u7"
  empty    | "a1"
}

type Step = mark(Spot, Radius) | erase(Spot) | throw | erase_throw | undo | hint

type Widening = Int where 0 <= it <= 3
type Guesses = List<Guess> where it.size <= 24

// A guess is about a hidden bounce or stone, and is erased at once.
type Guess =
  | mark(bounce: Pick, Radius)
  | mark_twice(bounce: Pick, first: Radius, second: Radius)
  | throw(stone: Pick, Widening)

// Returns the rings that the guess named.
fn guess_and_erase(edit game: Game, guess: Guess) -> List<Bounce> {
  stones = copy game.pond.hidden
  hidden = throws.all_bounces(stones)
  rings: List<Bounce> = match guess {
    :mark(pick, radius) => [Bounce { ..hidden[pick % hidden.size], radius }]
    :mark_twice(pick, first, second) =>
      [first, second].map(radius => Bounce { ..hidden[pick % hidden.size], radius })
    :throw(pick, widening) => stones[pick % stones.size].bounces.map(bounce => Bounce {
      ..bounce,
      radius: bounce.radius + widening,
    })
  }

  (verb, target) = if guess is :throw(_, _) {
    ("throw", "1")
  } else {
    ("mark", notation.cell_name(rings[0].cell))
  }

  play_lines(edit game, "{verb} {notation.bounce_names(rings)}")
  play_lines(edit game, "erase {target}")
  rings
}

// What becomes of a hidden stone once it's found, as a throw or a bounce at a time.
type StoneFate = kept | erased | undone | split([BounceFate; 4]) | hinted_and_undone
type BounceFate = kept | erased | replaced

// Returns how many of the stone's bounces are left off the pond.
fn find_and_lose(edit game: Game, stone: [Bounce], fate: StoneFate) -> Int {
  throw = "throw {notation.bounce_names(stone)}"
  number = game.thrown.size + 1
  lines = match fate {
    :kept => throw
    :erased => "{throw};erase {number}"
    :undone => "{throw};undo"
    :split(_) => "{throw};split {number}"
    :hinted_and_undone => "hint;undo;".repeat(stone.size)
  }

  // The last stone's throw wins if all the others were kept.
  play_lines(edit game, lines, allowing: :won)

  :split(fates) = fate else return if fate is :kept { 0 } else { stone.size }
  for i, bounce in stone {
    cell = notation.cell_name(bounce.cell)
    play_lines(edit game, match fates[i] {
      :kept => continue
      :erased => "erase {cell}"
      :replaced => "mark {cell}:9;erase {cell}"
    })
  }

  fates[..stone.size].count(each => each != :kept)
}

// Which bounce a hint reveals.

test "hints mark the bounces one at a time, widest first, and then run out" {
  var game = sample_game()
  for name in ["p10:3", "u7:3", "j10:2", "u13:2", "h10:1", "u16:1"] {
    expect respond(edit game, "hint").text.starts_with("Hint: a stone bounced at {name}.")
  }

  expect game.leftover().is_flat()
  expect respond(edit game, "hint")
    == Reply { text: "Hint: you've found every bounce. Each belongs in exactly one throw." }
}

test "a hint skips a bounce while a ring of the wrong size is on its cell" {
  var game = sample_game()
  play_lines(edit game, each("mark p10:5", "throw p10:4 p14:2 p15:1"))
  expect respond(edit game, "hint").text.starts_with("Hint: a stone bounced at u7:3.")
}

test "the widest bounce waits until its cell is free" {
  expect answers(:hard, 42, "mark s7:5;hint;erase s7;hint") == """
    Marks: s7:5
    Unexplained: 219 cells.
    Hint: a stone bounced at n6:4. It's marked for you.
    Marks: s7:5 n6:4
    Unexplained: 206 cells.
    Marks: n6:4
    Unexplained: 178 cells.
    Hint: a stone bounced at s7:6. It's marked for you.
    Marks: s7:6 n6:4
    Unexplained: 144 cells.
    """
}

test "a ring of the wrong size that was erased doesn't keep its bounce from being revealed" {
  lines = each(
    "mark p10:4;erase p10",
    "mark p10:2;erase p10",
    "mark p10:4;undo",
    "throw p10:4 p14:2 p15:1;erase 1",
  )

  var game = sample_game()
  play_lines(edit game, lines)
  expect respond(edit game, "hint").text
    == "Hint: a stone bounced at p10:3. It's marked for you.\nMarks: p10:3\nUnexplained: 70 cells."
}

test "a guess that was too wide and is erased leaves its bounce to be revealed" {
  expect answers(:easy, 3, "mark p10:4;erase p10;hint") == """
    Marks: p10:4
    Unexplained: 106 cells.
    Unexplained: 96 cells.
    Hint: a stone bounced at p10:3. It's marked for you.
    Marks: p10:3
    Unexplained: 70 cells.
    """
}

// What counts as found.

test "a hint skips a bounce that was found in any way" {
  lines = each(
    "mark p10:3",
    "mark p10:3;erase p10",
    "mark p10:3;mark p10:2;erase p10",
    "mark p10:3 p10:4;erase p10",
    "mark p10:3;throw p10:4 p14:2 p15:1;erase 1",
    "throw p10:3 p14:2 p15:1",
    "throw p10:3 p14:2 p15:1;erase 1",
    "throw p10:3 p14:2 p15:1;split 1;erase p10",
    "throw p10:4 p14:2 p15:1;mark p10:3;split 1;erase p10",
    "throw p1:5 p7:4 p11:1;add 1 p10:3;erase 1",
    "hint;erase p10",
    "mark p10:3;undo",
    "throw p10:3 p14:2 p15:1;undo",
    "throw p1:5 p7:4 p11:1;add 1 p10:3;undo",
    "hint;undo",
  )

  var game = sample_game()
  play_lines(edit game, lines)
  expect respond(edit game, "hint").text.starts_with("Hint: a stone bounced at u7:3.")
}

test "a wrong ring doesn't undo a bounce that was found" {
  expect answers(:easy, 3, "mark p10:3;mark p10:2;erase p10;hint") == """
    Marks: p10:3
    Unexplained: 70 cells.
    Marks: p10:2
    Unexplained: 104 cells.
    Unexplained: 96 cells.
    Hint: a stone bounced at u7:3. It's marked for you.
    Marks: u7:3
    Unexplained: 70 cells.
    """
}

test "a ring that's replaced on its own line has still found its bounce" {
  expect answers(:easy, 3, "mark p10:3 p10:4 j10:2 h10:1 u7:3 u13:2 u16:1;erase p10;hint") == """
    Marks: p10:4 u7:3 j10:2 u13:2 h10:1 u16:1
    Unexplained: 60 cells.
    Marks: u7:3 j10:2 u13:2 h10:1 u16:1
    Unexplained: 28 cells.
    Hint: you've found every bounce, but 1 is no longer on the pond.
    Look again at the rings that you erased, replaced or undid.
    """
}

test "a throw finds only the bounces whose radii it has right" {
  expect answers(:easy, 3, "throw p10:4 j10:2 h10:1;hint;erase 1;hint;hint") == """
    Throw 1: p10:4 j10:2 h10:1
    Unexplained: 93 cells.
    Hint: a stone bounced at u7:3. It's marked for you.
    Throw 1: p10:4 j10:2 h10:1
    Marks: u7:3
    Unexplained: 76 cells.
    Marks: u7:3
    Unexplained: 70 cells.
    Hint: a stone bounced at p10:3. It's marked for you.
    Marks: u7:3 p10:3
    Unexplained: 42 cells.
    Hint: a stone bounced at u13:2. It's marked for you.
    Marks: u7:3 p10:3 u13:2
    Unexplained: 25 cells.
    """
}

test "a bounce that was added stays found after its throw is erased" {
  expect answers(:hard, 42, "throw s11:3 s14:2 s15:1;add 1 s7:6;erase 1;hint") == """
    Throw 1: s11:3 s14:2 s15:1
    Unexplained: 179 cells.
    Throw 1: s7:6 s11:3 s14:2 s15:1
    Unexplained: 130 cells.
    Unexplained: 196 cells.
    Hint: a stone bounced at n6:4. It's marked for you.
    Marks: n6:4
    Unexplained: 178 cells.
    """
}

test "a refused throw finds nothing" {
  expect answers(:easy, 3, "throw p10:3 j10:2;hint") == """
    A throw needs at least 3 bounces.
    Hint: a stone bounced at p10:3. It's marked for you.
    Marks: p10:3
    Unexplained: 70 cells.
    """
}

test "no hint names a bounce that was typed or hinted before, or replaces a mark" (
  steps: List<Step>,
) {
  var game = sample_game(), seen = List<Text>()
  for step in steps {
    match step {
      :mark(spot, radius) => {
        play_lines(edit game, "mark {spot.cell}:{radius}")
        seen.push("{spot.cell}:{radius}")
      }
      :erase(spot) => play_lines(edit game, "erase {spot.cell}", allowing: :refused)
      :throw => {
        play_lines(edit game, "throw u7:3 u13:2 u16:1")
        seen.append(["u7:3", "u13:2", "u16:1"])
      }
      :erase_throw => play_lines(edit game, "erase 1", allowing: :refused)
      :undo => play_lines(edit game, "undo", allowing: :refused)
      :hint => {
        marks = game.marks
        reply = respond(edit game, "hint")
        expect marks.all(mark => game.marks.has(mark))
        if reply.text.strip_prefix("Hint: a stone bounced at ") is some(rest) {
          revealed = rest.cut('.').0
          expect not seen.any(name => name == revealed)
          seen.push(revealed)
        }
      }
    }
  }
}

test "whatever was tried and erased, hints reveal just the bounces that were never named" (
  level: Level,
  number: u32,
  guesses: Guesses,
) {
  var game = Game.new(ponds.generate(level, number)), named = List<Bounce>()
  for guess in guesses { named.append(guess_and_erase(edit game, guess)) }

  hidden = throws.all_bounces(game.pond.hidden)
  unfound = hidden.filter(bounce => not named.has(bounce))
  for bounce in unfound.sorted_by(each => -each.radius) {
    expect respond(edit game, "hint").text
      .starts_with("Hint: a stone bounced at {notation.bounce_name(bounce)}.")
  }

  expect respond(edit game, "hint").text == last_hint(hidden.size - unfound.size)
}

// What a hint says with no bounce to reveal.

test "with nothing left to reveal, a hint points at the player's mistake" {
  (line, text) = each(
    ("mark a1:2", "Hint: no stone bounced under your ring a1:2."),
    ("mark j10:4", "Hint: your ring j10:4 is too wide."),
    ("throw p10:3 j10:2 i10:1", "Hint: no stone bounced under your ring i10:1."),
    ("mark j10:1", "Hint: your ring j10:1 is too narrow."),
    ("undo", last_hint(6)),
    ("erase j10", last_hint(1)),
  )

  var game = sample_game()
  play_lines(edit game, "mark p10:3 j10:2 h10:1 u7:3 u13:2 u16:1")
  play_lines(edit game, line)
  expect respond(edit game, "hint") == Reply { text }
}

test "with nothing left to reveal, a hint points at a ring that was placed twice" {
  lines = each(
    "throw p10 j10 h10;throw p10:3 j10:2 h10:1",
    "throw p10 j10 h10;mark p10:3",
    "throw p10 j10 h10;mark p10:3;erase u7",
  )

  var game = sample_game()
  play_lines(edit game, "mark p10:3 j10:2 h10:1 u7:3 u13:2 u16:1")
  play_lines(edit game, lines)
  expect respond(edit game, "hint")
    == Reply { text: "Hint: your ring p10:3 is on the pond more than once." }
}

test "a stray ring and a second copy are pointed out until each is erased" {
  lines = "mark p10:3 j10:2 h10:1 u7:3 u13:2 u16:1 a1:2;hint;erase a1:2;throw p10 j10 h10;"
    + "mark j10:2;hint;erase j10;hint"
  expect answers(:easy, 3, lines) == """
    Marks: p10:3 u7:3 j10:2 u13:2 a1:2 h10:1 u16:1
    Unexplained: 7 cells.
    Hint: no stone bounced under your ring a1:2.
    Marks: p10:3 u7:3 j10:2 u13:2 h10:1 u16:1
    Every ripple is explained. To finish, join your marks into throws.
    Throw 1: p10:3 j10:2 h10:1
    Marks: u7:3 u13:2 u16:1
    Every ripple is explained. To finish, join your marks into throws.
    If a mark belongs in one of your throws, use add. To regroup a throw, use split.
    Throw 1: p10:3 j10:2 h10:1
    Marks: u7:3 u13:2 j10:2 u16:1
    Unexplained: 20 cells.
    Hint: your ring j10:2 is on the pond more than once.
    Throw 1: p10:3 j10:2 h10:1
    Marks: u7:3 u13:2 u16:1
    Every ripple is explained. To finish, join your marks into throws.
    If a mark belongs in one of your throws, use add. To regroup a throw, use split.
    Hint: you've found every bounce. Each belongs in exactly one throw.
    """
}

test "a wrong ring is called too wide, and its bounce is revealed once it's erased" {
  expect answers(:easy, 3, "mark p10:4 j10:2 h10:1 u7:3 u13:2 u16:1;hint;erase p10;hint;hint")
    == """
      Marks: p10:4 u7:3 j10:2 u13:2 h10:1 u16:1
      Unexplained: 60 cells.
      Hint: your ring p10:4 is too wide.
      Marks: u7:3 j10:2 u13:2 h10:1 u16:1
      Unexplained: 28 cells.
      Hint: a stone bounced at p10:3. It's marked for you.
      Marks: u7:3 p10:3 j10:2 u13:2 h10:1 u16:1
      Every ripple is explained. To finish, join your marks into throws.
      Hint: you've found every bounce. Each belongs in exactly one throw.
      """
}

test "a wrong ring is erased as a hint wrote it, and then the missing bounces are counted" {
  lines = "throw s7:6 s11:3 s14:2 s15:1;throw e12:3 j7:2 n3:1;"
    + "mark n6:4 j8:3 h9:2 d8:4 g5:3 h4:2 h4:1;erase 1;hint;erase h4:1;hint;"
    + "mark s7:6 s11:3 s14:2 s15:1 h4:2;hint"
  expect answers(:hard, 42, lines) == """
    Throw 1: s7:6 s11:3 s14:2 s15:1
    Unexplained: 130 cells.
    Throw 1: s7:6 s11:3 s14:2 s15:1
    Throw 2: e12:3 j7:2 n3:1
    Unexplained: 111 cells.
    Throw 1: s7:6 s11:3 s14:2 s15:1
    Throw 2: e12:3 j7:2 n3:1
    Marks: n6:4 d8:4 j8:3 g5:3 h9:2 h4:1
    Unexplained: 21 cells.
    Throw 1: e12:3 j7:2 n3:1
    Marks: n6:4 d8:4 j8:3 g5:3 h9:2 h4:1
    Unexplained: 104 cells.
    Hint: your ring h4:1 is too narrow.
    Throw 1: e12:3 j7:2 n3:1
    Marks: n6:4 d8:4 j8:3 g5:3 h9:2
    Unexplained: 103 cells.
    Hint: you've found every bounce, but 5 are no longer on the pond.
    Look again at the rings that you erased, replaced or undid.
    Throw 1: e12:3 j7:2 n3:1
    Marks: s7:6 n6:4 d8:4 j8:3 g5:3 s11:3 h9:2 s14:2 h4:2 s15:1
    Every ripple is explained. To finish, join your marks into throws.
    If a mark belongs in one of your throws, use add. To regroup a throw, use split.
    Hint: you've found every bounce. Each belongs in exactly one throw.
    """
}

test "once every hint is undone, a hint says how many bounces are gone, and isn't a move" {
  lines = "hint;undo;".repeat(6) + "hint;undo"
  expect answers(:easy, 3, lines) == """
    Hint: a stone bounced at p10:3. It's marked for you.
    Marks: p10:3
    Unexplained: 70 cells.
    Took back your last hint.
    Unexplained: 96 cells.
    Hint: a stone bounced at u7:3. It's marked for you.
    Marks: u7:3
    Unexplained: 70 cells.
    Took back your last hint.
    Unexplained: 96 cells.
    Hint: a stone bounced at j10:2. It's marked for you.
    Marks: j10:2
    Unexplained: 86 cells.
    Took back your last hint.
    Unexplained: 96 cells.
    Hint: a stone bounced at u13:2. It's marked for you.
    Marks: u13:2
    Unexplained: 79 cells.
    Took back your last hint.
    Unexplained: 96 cells.
    Hint: a stone bounced at h10:1. It's marked for you.
    Marks: h10:1
    Unexplained: 97 cells.
    Took back your last hint.
    Unexplained: 96 cells.
    Hint: a stone bounced at u16:1. It's marked for you.
    Marks: u16:1
    Unexplained: 93 cells.
    Took back your last hint.
    Unexplained: 96 cells.
    Hint: you've found every bounce, but 6 are no longer on the pond.
    Look again at the rings that you erased, replaced or undid.
    There's nothing to undo.
    """
}

test "a hint counts the bounces of an undone mark and an undone hint alike" {
  lines = "mark p10:3;undo;mark j10:2 h10:1 u7:3 u13:2;hint;hint;hint;undo;hint"
  expect answers(:easy, 3, lines) == """
    Marks: p10:3
    Unexplained: 70 cells.
    Took back your last mark.
    Unexplained: 96 cells.
    Marks: u7:3 j10:2 u13:2 h10:1
    Unexplained: 34 cells.
    Hint: a stone bounced at u16:1. It's marked for you.
    Marks: u7:3 j10:2 u13:2 h10:1 u16:1
    Unexplained: 28 cells.
    Hint: you've found every bounce, but 1 is no longer on the pond.
    Look again at the rings that you erased, replaced or undid.
    Hint: you've found every bounce, but 1 is no longer on the pond.
    Look again at the rings that you erased, replaced or undid.
    Took back your last hint.
    Marks: u7:3 j10:2 u13:2 h10:1
    Unexplained: 34 cells.
    Hint: you've found every bounce, but 2 are no longer on the pond.
    Look again at the rings that you erased, replaced or undid.
    """
}

test "however found bounces left the pond, a hint says how many did, and isn't a move" (
  level: Level,
  number: u32,
  fates: [StoneFate; 4],
) {
  pond = ponds.generate(level, number)
  stones = List.filled_by(pond.hidden.size, i => (pond.hidden[i], fates[i]))
  var game = Game.new(pond), missing = 0

  // The hints come last, so that they have only their own stones left to reveal.
  for (stone, fate) in stones.sorted_by(each => each.1 is :hinted_and_undone) {
    missing += find_and_lose(edit game, stone.bounces, fate)
  }

  moves = game.past.size
  expect respond(edit game, "hint") == Reply { text: last_hint(missing) }
  expect game.past.size == moves
}
