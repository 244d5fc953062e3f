// What makes a list of bounces a legal throw.
import ./water { Bounce, Cell }

// With fewer, there'd be no second hop to keep straight or to make shorter.
pub const min_bounces = 3

spec fn is_same_way(x: Int, y: Int, other_x: Int, other_y: Int) -> Bool {
  x * other_y == y * other_x and x * other_x + y * other_y > 0
}

// Whether a stone that hopped from `a` to `b` can land next on `c`: onward along the same line, and
// by a shorter hop.
pub spec fn can_follow(a: Cell, b: Cell, c: Cell) -> Bool {
  (x, y) = (b.column - a.column, b.row - a.row)
  (next_x, next_y) = (c.column - b.column, c.row - b.row)
  is_same_way(x, y, next_x, next_y) and next_x * next_x + next_y * next_y < x * x + y * y
}

pub spec fn is_legal(bounces: [Bounce]) -> Bool {
  bounces.size >= 3
    and (every i in 1..bounces.size { bounces[i].radius < bounces[i - 1].radius })
    and every i in 2..bounces.size {
      can_follow(bounces[i - 2].cell, bounces[i - 1].cell, bounces[i].cell)
    }
}

// One stone's bounces, earliest first.
pub type Throw { pub readonly bounces: List<Bounce> }
  claim is_legal(@bounces)

// Why some bounces aren't a throw. Each cell is where the stone went wrong.
pub type Foul =
  | too_few_bounces
  | stands_still(Cell)
  | turns(Cell)
  | hop_not_shorter(Cell)
  | ring_not_narrower(Cell)

spec fn is_true_of_hops(foul: Foul, a: Cell, b: Cell, c: Cell) -> Bool {
  (x, y) = (b.column - a.column, b.row - a.row)
  (next_x, next_y) = (c.column - b.column, c.row - b.row)
  match foul {
    :stands_still(cell) => cell == b and (a == b or b == c)
    :turns(cell) => cell == b and a != b and b != c and not is_same_way(x, y, next_x, next_y)
    :hop_not_shorter(cell) => cell == c and next_x * next_x + next_y * next_y >= x * x + y * y
    :too_few_bounces | :ring_not_narrower(_) => false
  }
}

// Whether the bounces really have this foul, at the cell that it names.
spec fn is_true(foul: Foul, bounces: [Bounce]) -> Bool {
  match foul {
    :too_few_bounces => bounces.size < 3
    :ring_not_narrower(cell) => any i in 1..bounces.size {
      bounces[i].cell == cell and bounces[i].radius >= bounces[i - 1].radius
    }
    else => any i in 2..bounces.size {
      is_true_of_hops(foul, bounces[i - 2].cell, bounces[i - 1].cell, bounces[i].cell)
    }
  }
}

fn hop_foul(a: Cell, b: Cell, c: Cell) -> Foul? {
  claim (result is none) == can_follow(a, b, c)
  claim if result is some(foul) { is_true_of_hops(foul, a, b, c) }

  if a == b or b == c { return :stands_still(b) }
  (x, y) = (b.column - a.column, b.row - a.row)
  (next_x, next_y) = (c.column - b.column, c.row - b.row)
  if x * next_y != y * next_x or x * next_x + y * next_y <= 0 { return :turns(b) }
  if b.squared_distance(c) >= a.squared_distance(b) { return :hop_not_shorter(c) }
  none
}

pub fn Throw.of(bounces: [Bounce]) -> Throw {
  claim succeeds == is_legal(bounces)
  claim if succeeds { result.bounces == bounces }
  claim if fails foul { is_true(foul, bounces) }

  if bounces.size < min_bounces { fail Foul.too_few_bounces }
  for i in 2..bounces.size {
    if hop_foul(bounces[i - 2].cell, bounces[i - 1].cell, bounces[i].cell) is some(foul) {
      fail foul
    }
  }

  for i in 1..bounces.size {
    if bounces[i].radius >= bounces[i - 1].radius { fail Foul.ring_not_narrower(bounces[i].cell) }
  }

  Throw { bounces }
}

// Whether the bounces are legal in some order.
pub spec fn make_a_throw(bounces: [Bounce]) -> Bool {
  any order: List<Bounce> { is_legal(order) and is_permutation(order, bounces) }
}

// Equally wide rings stay in the order that they had.
pub spec fn is_widest_first(sorted: [Bounce], bounces: [Bounce]) -> Bool {
  sorted.sorted((a, b) => a.radius > b.radius)
    and keeps_ties(sorted, bounces, (a, b) => a.radius > b.radius)
}

pub fn widest_first(bounces: [Bounce]) -> List<Bounce> {
  claim is_widest_first(result, bounces)
  claim is_legal(result) == make_a_throw(bounces)  // So no other order needs to be tried.

  sorted = bounces.sorted_by(bounce => -bounce.radius)
  prove every order: List<Bounce> {
    if is_legal(order) and is_permutation(order, bounces) { order == sorted }
  } by {
    permutation_sorted(sorted, order, (a, b) => a.radius > b.radius)
  }

  sorted
}

pub fn all_bounces(throws: [Throw]) -> List<Bounce> {
  // The claims about heights, wins and hints all rely on this to lose no bounce and to add none.
  claim every bounce: Bounce {
    result.count(each => each == bounce)
      == throws.sum(throw => throw.bounces.count(each => each == bounce))
  }

  throws.flat_map(throw => throw.bounces)
}

// The rule only compares neighbors. A player relies on it for any two bounces of a stone.
pub proof fn earlier_rings_are_wider(throw: Throw, earlier: Int, later: Int) {
  require 0 <= earlier < later < throw.bounces.size

  claim throw.bounces[earlier].radius > throw.bounces[later].radius

  if earlier < later - 1 { earlier_rings_are_wider(throw, earlier, later - 1) }
}

// Each ring has a radius of its own, so a throw is only so long.
pub proof fn throws_are_short(bounces: [Bounce]) {
  require make_a_throw(bounces)

  claim min_bounces <= bounces.size <= water.max_radius

  prove every order: List<Bounce> {
    if is_legal(order) { order.size <= water.max_radius }
  } by {
    rings_keep_narrowing(order, order.size - 1)
  }
}

proof fn rings_keep_narrowing(bounces: [Bounce], i: Int) {
  require is_legal(bounces), 0 <= i < bounces.size

  claim bounces[i].radius <= water.max_radius - i

  if i > 0 { rings_keep_narrowing(bounces, i - 1) }
}

// Whether the hop that ends at bounce `i` heads exactly the same way as the first hop.
spec fn is_on_course(bounces: [Bounce], i: Int) -> Bool {
  (first, second, from, to) =
    (bounces[0].cell, bounces[1].cell, bounces[i - 1].cell, bounces[i].cell)
  is_same_way(
    second.column - first.column,
    second.row - first.row,
    to.column - from.column,
    to.row - from.row,
  )
}

// No stone curves or doubles back, however many hops it makes.
pub proof fn stones_keep_their_course(throw: Throw, i: Int) {
  require 1 <= i < throw.bounces.size

  claim is_on_course(throw.bounces, i)

  (first, second) = (throw.bounces[0].cell, throw.bounces[1].cell)
  if i > 1 {
    stones_keep_their_course(throw, i - 1)
    (a, b, c) = (throw.bounces[i - 2].cell, throw.bounces[i - 1].cell, throw.bounces[i].cell)
    same_way_chains(
      second.column - first.column,
      second.row - first.row,
      b.column - a.column,
      b.row - a.row,
      c.column - b.column,
      c.row - b.row,
    )
  }
}

// This holds because a's cross and dot products with c, times b's squared length, can be written in
// terms of a's products with b and b's with c.
proof fn same_way_chains(a_x: Int, a_y: Int, b_x: Int, b_y: Int, c_x: Int, c_y: Int) {
  require is_same_way(a_x, a_y, b_x, b_y), is_same_way(b_x, b_y, c_x, c_y)

  claim is_same_way(a_x, a_y, c_x, c_y)
}

// Two hops that are made of the same step are legal, if the second takes it fewer times.
pub proof fn fewer_steps_can_follow(
  a: Cell,
  b: Cell,
  c: Cell,
  step: (Int, Int),
  more: Int,
  fewer: Int,
) {
  require step != (0, 0), 0 < fewer < more
  require b.column - a.column == more * step.0, b.row - a.row == more * step.1
  require c.column - b.column == fewer * step.0, c.row - b.row == fewer * step.1

  claim can_follow(a, b, c)
}
