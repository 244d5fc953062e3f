// What the game says to the player.
import printf
import ./commands { Mistake, Verb }
import ./games { Game, Kind, Refusal }
import ./hints { Hint }
import ./notation { Typo, bounce_name, bounce_names, cell_name }
import ./ponds { Pond }
import ./throws { Foul, Throw }
import ./trails { Trail }
import ./water { Bounce }

pub fn opening(number: u32, pond: Pond) -> Text {
  level = pond.level
  stones = pond.hidden.size
  bounces = throws.all_bounces(pond.hidden).size
  """
    Read the Ripples: {level.name} pond {number}
    {stones} stones bounced {bounces} times and sank. No ring's radius is above {level.max_radius}.
    """
}

pub const first_advice = "Find the throws that made these ripples. Type help to learn how."

const rules = """
  Every bounce made a ring: a crest (+) at its radius, and a trough (-) just
  inside. A + is 1, a - is -1 and a dot is 0. Where rings meet, they add up or
  cancel. The bank cuts rings off, and reflects nothing.

  A stone bounces at least {throws.min_bounces} times along a straight line. Each hop is shorter
  than the last, and each ring is narrower than the last.

  Write a bounce as its cell and its radius: c3:5 is column c, row 3, radius 5.
  Your rings are taken away from the picture. Mark them one at a time, from the
  outside in, and then join them into throws, earliest bounce first. You win
  when your throws alone leave the pond flat.
  """

pub fn help() -> Text {
  var lines: List<Text> = [rules, ""]
  for verb in Verb.all { lines.push("  {verb.usage.pad_end(22)}{verb.purpose}") }
  lines.push("\nThe first letter is enough for any of them but help and giveup.")
  lines.join("\n")
}

fn numbered(thrown: [Throw]) -> List<Text> {
  List.filled_by(thrown.size, i => "Throw {i + 1}: {bounce_names(thrown[i].bounces)}")
}

const join_marks = "Every ripple is explained. To finish, join your marks into throws."

// Part of a stone's path can be a legal throw, and then the rest may be too short to make another.
const change_throw =
  "If a mark belongs in one of your throws, use add. To regroup a throw, use split."

fn progress(game: Game) -> Text {
  if game.is_won() { return "The pond is flat. You've read the ripples!" }
  match game.leftover().rippled_cells() {
    0 if game.thrown.is_empty() => join_marks
    0 => "{join_marks}\n{change_throw}"
    cells => "Unexplained: {cells.with_noun("cell")}."
  }
}

// The lines that go under the leftover pond.
pub fn status(game: Game) -> Text {
  var lines = numbered(game.thrown)
  if not game.marks.is_empty() {
    lines.push("Marks: {bounce_names(throws.widest_first(game.marks))}")
  }

  lines.push(progress(game))
  lines.join("\n")
}

pub fn undone(kind: Kind) -> Text { "Took back your last {kind.name}." }

pub fn hint(given: Hint) -> Text {
  advice = match given {
    :bounce(bounce) => "a stone bounced at {bounce_name(bounce)}. It's marked for you."
    :stray(ring) => "no stone bounced under your ring {bounce_name(ring)}."
    :too_wide(ring) => "your ring {bounce_name(ring)} is too wide."
    :too_narrow(ring) => "your ring {bounce_name(ring)} is too narrow."
    :repeated(ring) => "your ring {bounce_name(ring)} is on the pond more than once."
    :taken_back(missing) => """
      you've found every bounce, but {missing.with_noun("is", "are")} no longer on the pond.
      Look again at the rings that you erased, replaced or undid.
      """
    :all_found => "you've found every bounce. Each belongs in exactly one throw."
  }

  "Hint: {advice}"
}

// Names each cell once, with the range of its radii.
fn ranges(bounces: [Bounce]) -> Text {
  names = bounces.chunks_by(bounce => bounce.cell).map(run => {
    if run.size == 1 {
      bounce_name(run[0])
    } else {
      "{bounce_name(run[0])}-{run[run.size - 1].radius}"
    }
  })

  names.join(" ")
}

pub fn trail(found: Trail) -> Text {
  Trail { given, fitting } = found
  if fitting.is_empty() {
    return "No single bounce makes a throw with {bounce_names(given)}."
  }

  groups = fitting.group_by(bounce => match given.count(each => each.radius > bounce.radius) {
    0 => "Before"
    wider if wider < given.size => "Between"
    else => "After"
  })

  lines = groups.map((title, bounces) => "{title}: {ranges(bounces)}")
  "One more bounce could join {bounce_names(given)}.\n{lines.join("\n")}"
}

pub fn solution(pond: Pond) -> Text {
  "These throws made the picture.\n{numbered(pond.hidden).join("\n")}"
}

fn quoted(word: Str) -> Text { "\"{printf.replace_control_chars(word)}\"" }

pub fn typo(problem: Typo) -> Text {
  match problem {
    :not_a_cell(word) => "{quoted(word)} isn't a cell. They run from a1 to x16."
    :not_a_radius(word) => "{quoted(word)} isn't a radius. It can be 1 to {water.max_radius}."
    :no_radius(cell) => "{cell_name(cell)} needs a radius, as in {cell_name(cell)}:3."
  }
}

pub fn mistake(problem: Mistake) -> Text {
  match problem {
    :unknown_verb(word) => "{quoted(word)} isn't a command. Type help for the list."
    :misused(verb) => "Write it like this: {verb.usage}"
  }
}

pub fn foul(problem: Foul) -> Text {
  match problem {
    :too_few_bounces => "A throw needs at least {throws.min_bounces} bounces."
    :stands_still(cell) => "A stone moves on, so it can't bounce twice at {cell_name(cell)}."
    :turns(cell) => "A stone travels straight, but this one turns at {cell_name(cell)}."
    :hop_not_shorter(cell) => "The hop to {cell_name(cell)} has to be shorter than the one before."
    :ring_not_narrower(cell) =>
      "The ring at {cell_name(cell)} has to be narrower than the one before."
  }
}

pub fn refusal(problem: Refusal) -> Text {
  match problem {
    :no_such_throw(number) => "You have no throw {number}."
    :no_such_mark(cell) =>
      "You have no mark at {cell_name(cell)}. To erase a throw, give its number."
    :other_radius(mark, radius) =>
      "Your mark there is {bounce_name(mark)}, not {bounce_name(Bounce { ..mark, radius })}."
    :nothing_to_undo => "There's nothing to undo."
  }
}
