// A plain version of the game, written from README.md and NOTES.md, that says what the program
// should print. It mustn't use the game's own modules, or a slip in one would be in both.

pub data Ring { column: Int, row: Int, radius: Int }

const letters = "abcdefghijklmnopqrstuvwx"

pub fn Ring.cell(self) -> Text { "{letters[@column..@column + 1]}{@row + 1}" }

pub fn Ring.name(self) -> Text { "{@cell()}:{@radius}" }

pub fn names(rings: [Ring]) -> Text { rings.map(ring => ring.name()).join(" ") }

fn height(rings: [Ring], column: Int, row: Int) -> Int {
  rings.sum(ring => {
    distance = F64((column - ring.column).pow(2) + (row - ring.row).pow(2)).sqrt().round()
    if distance == F64(ring.radius) { 1 } else if distance == F64(ring.radius - 1) { -1 } else { 0 }
  })
}

fn heights(added: [Ring], removed: [Ring]) -> List<Int> {
  List.filled_by(24 * 16, i => height(added, i % 24, i / 24) - height(removed, i % 24, i / 24))
}

fn height_symbols(added: [Ring], removed: [Ring]) -> List<Text> {
  heights(added, removed).map(level => {
    sign = if level > 0 { "+" } else if level < 0 { "-" } else { "." }
    if level.abs() > 1 { "{sign}{level.abs()}" } else { "{sign}" }
  })
}

pub fn picture(added: [Ring], removed: [Ring] = []) -> Text { grid(height_symbols(added, removed)) }

fn grid(symbols: [Text], flags: Map<Int, Char> = Map()) -> Text {
  width = if symbols.any(symbol => symbol.size > 2) { 4 } else { 3 }
  flagged = List.filled_by(24 * 16, i => if flags.get(i) is some(flag) {
    "{flag}{symbols[i]}"
  } else {
    symbols[i]
  })

  heading = letters.char_list().map(letter => "{letter}".pad_start(width)).join("")
  rows = List.filled_by(16, row => {
    label = "{row + 1}"
    cells = flagged[24 * row..24 * (row + 1)].map(symbol => symbol.pad_start(width)).join("")
    "{label.pad_start(2)}{cells}  {label}\n"
  })

  "\n  {heading}\n{rows.join("")}  {heading}\n\n"
}

// The player's rings as they were before a move, and that move's command.
pub data Earlier { command: Text, thrown: List<List<Ring>>, marks: List<Ring> }

// Each method that stands for a command returns all that the command prints.
pub data Model {
  hidden: List<Ring>,
  max_radius: Int,
  thrown: List<List<Ring>> = [],
  marks: List<Ring> = [],
  ever_placed: List<Ring> = [],
  earlier: List<Earlier> = [],
}

fn ring_on(rings: [Ring], cell: Str) -> Ring? { rings.first_where(ring => ring.cell() == cell) }

fn Model.thrown_rings(self) -> List<Ring> { @thrown.flat_map(rings => rings) }

pub fn Model.is_won(self) -> Bool { heights(@hidden, @thrown_rings()).all(level => level == 0) }

fn Model.status(self) -> Text {
  throws = List.filled_by(@thrown.size, i => "Throw {i + 1}: {names(@thrown[i])}\n").join("")
  if @is_won() {
    return "{throws}The pond is flat. You've read the ripples!\n"
  }

  placed = @thrown_rings() + @marks
  widest_first = names(@marks.sorted_by(mark => -mark.radius))
  marks = if @marks.is_empty() { "" } else { "Marks: {widest_first}\n" }
  progress = match heights(@hidden, placed).count(level => level != 0) {
    0 if @thrown.is_empty() => "Every ripple is explained. To finish, join your marks into throws."
    0 => "Every ripple is explained. To finish, join your marks into throws.\n"
      + "If a mark belongs in one of your throws, use add. To regroup a throw, use split."
    1 => "Unexplained: 1 cell."
    cells => "Unexplained: {cells} cells."
  }

  "{throws}{marks}{progress}\n"
}

// `news` goes just under the picture.
pub fn Model.look(self, news: Str = "") -> Text {
  pond = if @is_won() { picture([]) } else { picture(@hidden, @thrown_rings() + @marks) }
  "{pond}{news}{@status()}"
}

fn Ring.index(self) -> Int { 24 * @row + @column }

pub fn Model.centers(self) -> Text {
  var symbols: List<Text> = List.filled(24 * 16, ".")
  for i, rings in reverse @thrown {
    for ring in rings { symbols[ring.index()] = "#{i + 1}" }
  }

  for mark in @marks { symbols[mark.index()] = "{mark.radius}" }
  grid(symbols) + @status()
}

fn Model.make_room_for(edit self, ring: Ring) {
  @marks.retain(mark => mark.cell() != ring.cell())
  @ever_placed.push(ring)
}

fn Model.begin_move(edit self, command: Str) {
  @earlier.push(Earlier { command, thrown: @thrown, marks: @marks })
}

pub fn Model.undo(edit self) -> Text {
  Earlier { command, thrown, marks } = @earlier.pop() else return "There's nothing to undo.\n"
  @thrown = thrown
  @marks = marks
  @look("Took back your last {command}.\n")
}

pub fn Model.mark(edit self, rings: [Ring]) -> Text {
  @begin_move("mark")
  @put_marks(rings)
}

fn Model.put_marks(edit self, rings: [Ring], news: Str = "") -> Text {
  for ring in rings {
    @make_room_for(ring)
    @marks.push(ring)
  }

  @look(news)
}

// A hop, as the shortest step that it's made of and the number of those steps.
fn hop(from: Ring, to: Ring) -> ((Int, Int), Int) {
  (across, down) = (to.column - from.column, to.row - from.row)
  steps = across.abs().gcd(down.abs())
  if steps == 0 { ((0, 0), 0) } else { ((across / steps, down / steps), steps) }
}

fn foul(rings: [Ring]) -> Text? {
  if rings.size < 3 { return "A throw needs at least 3 bounces.\n" }
  for i in 2..rings.size {
    (way, length) = hop(rings[i - 2], rings[i - 1])
    (next_way, next_length) = hop(rings[i - 1], rings[i])
    (from, to) = (rings[i - 1].cell(), rings[i].cell())
    if length == 0 or next_length == 0 {
      return "A stone moves on, so it can't bounce twice at {from}.\n"
    }

    if next_way != way {
      return "A stone travels straight, but this one turns at {from}.\n"
    }

    if next_length >= length {
      return "The hop to {to} has to be shorter than the one before.\n"
    }
  }

  for i in 1..rings.size {
    if rings[i].radius >= rings[i - 1].radius {
      return "The ring at {rings[i].cell()} has to be narrower than the one before.\n"
    }
  }

  none
}

pub fn Model.throw(edit self, rings: [Ring]) -> Text {
  if foul(rings) is some(refusal) { return refusal }
  @begin_move("throw")
  for ring in rings { @make_room_for(ring) }
  @thrown.push(rings)
  @look()
}

fn Model.missing_radius(self, cells: [Text]) -> Text? {
  cell = try cells.first_where(each => ring_on(@marks, each) is none)
  "{cell} needs a radius, as in {cell}:3.\n"
}

fn Model.marks_on(self, cells: [Text]) -> List<Ring> {
  cells.filter_map(cell => ring_on(@marks, cell))
}

pub fn Model.join_marks(edit self, cells: [Text]) -> Text {
  @missing_radius(cells) else @throw(@marks_on(cells))
}

pub fn Model.add(edit self, number: Int, rings: [Ring]) -> Text {
  var whole = @thrown.get(number - 1) else return "You have no throw {number}.\n"
  for ring in rings {
    whole.insert(whole.count(each => each.radius >= ring.radius), ring)
  }

  if foul(whole) is some(refusal) { return refusal }
  @begin_move("add")
  for ring in rings { @make_room_for(ring) }
  @thrown[number - 1] = whole
  @look()
}

pub fn Model.add_marks(edit self, number: Int, cells: [Text]) -> Text {
  if @thrown.get(number - 1) is none { return "You have no throw {number}.\n" }
  @missing_radius(cells) else @add(number, @marks_on(cells))
}

// The radii with which a ring on this cell makes a throw, when it goes in at `gap`.
fn fitting_radii(given: [Ring], gap: Int, column: Int, row: Int, max_radius: Int) -> List<Int> {
  var whole = copy given, radii = List<Int>()
  whole.insert(gap, Ring { column, row, radius: 0 })
  for radius in 1..=max_radius {
    whole[gap].radius = radius
    if given.count(ring => ring.radius > radius) == gap and foul(whole) is none {
      radii.push(radius)
    }
  }

  radii
}

pub fn Model.follow(self, rings: [Ring]) -> Text {
  given = rings.sorted_by(ring => -ring.radius)
  var flags = Map.of(given, ring => (ring.index(), '*')), groups = Map<Text, Text>()
  for gap in 0..=given.size {
    title = if gap == 0 { "Before" } else if gap == given.size { "After" } else { "Between" }

    // The pond is scanned from the corner that the stone is leaving.
    for i in 0..24 * 16 {
      column = if given[1].column < given[0].column { 23 - i % 24 } else { i % 24 }
      row = if given[1].row < given[0].row { 15 - i / 24 } else { i / 24 }
      radii = fitting_radii(given, gap, column, row, @max_radius)
      ring = Ring { column, row, radius: radii.first() else continue }
      widest = if radii.size > 1 { "-{radii[radii.size - 1]}" } else { "" }
      groups.get_or_insert(title, "") += " {ring.name()}{widest}"
      flags[ring.index()] = '?'
    }
  }

  if groups.is_empty() {
    return "No single bounce makes a throw with {names(given)}.\n"
  }

  grid(height_symbols(@hidden, @thrown_rings() + @marks), flags)
    + "One more bounce could join {names(given)}.\n"
    + groups.map((title, cells) => "{title}:{cells}\n").join("")
}

pub fn Model.follow_marks(self, cells: [Text]) -> Text {
  @missing_radius(cells) else @follow(@marks_on(cells))
}

pub fn Model.follow_throw(self, number: Int) -> Text {
  rings = @thrown.get(number - 1) else return "You have no throw {number}.\n"
  @follow(rings)
}

pub fn Model.split(edit self, number: Int) -> Text {
  if @thrown.get(number - 1) is none { return "You have no throw {number}.\n" }
  @begin_move("split")
  rings = @thrown.remove(number - 1)
  @put_marks(rings)
}

pub fn Model.erase_mark(edit self, cell: Str) -> Text {
  at = @marks.find_where(mark => mark.cell() == cell)
    else return "You have no mark at {cell}. To erase a throw, give its number.\n"
  @begin_move("erase")
  @marks.remove(at)
  @look()
}

pub fn Model.erase_ring(edit self, ring: Ring) -> Text {
  if ring_on(@marks, ring.cell()) is some(mark) and mark != ring {
    return "Your mark there is {mark.name()}, not {ring.name()}.\n"
  }

  @erase_mark(ring.cell())
}

pub fn Model.erase_throw(edit self, number: Int) -> Text {
  if @thrown.get(number - 1) is none { return "You have no throw {number}.\n" }
  @begin_move("erase")
  @thrown.remove(number - 1)
  @look()
}

pub fn Model.hint(edit self) -> Text {
  placed = @thrown_rings() + @marks
  for ring in @hidden.sorted_by(each => -each.radius) {
    if not @ever_placed.has(ring) and ring_on(placed, ring.cell()) is none {
      @begin_move("hint")
      return @put_marks([ring], "Hint: a stone bounced at {ring.name()}. It's marked for you.\n")
    }
  }

  for ring in placed {
    actual = ring_on(@hidden, ring.cell())
      else return "Hint: no stone bounced under your ring {ring.name()}.\n"
    if ring.radius > actual.radius { return "Hint: your ring {ring.name()} is too wide.\n" }
    if ring.radius < actual.radius { return "Hint: your ring {ring.name()} is too narrow.\n" }
  }

  for at, ring in placed {
    if placed[at + 1..].has(ring) {
      return "Hint: your ring {ring.name()} is on the pond more than once.\n"
    }
  }

  missing = match @hidden.count(ring => not placed.has(ring)) {
    0 => return "Hint: you've found every bounce. Each belongs in exactly one throw.\n"
    1 => "1 is"
    count => "{count} are"
  }

  "Hint: you've found every bounce, but {missing} no longer on the pond.\n"
    + "Look again at the rings that you erased, replaced or undid.\n"
}
