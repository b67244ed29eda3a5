// Where each dish stands on the ribbon chart. One that would cover another flies on past its last
// knot.
import ../art/shapes { Point, mix }
import ../art/street_plan { street_length }
import ../rules/clock
import ../rules/dishes { Dish }
import ./plot { Plot }
import ./routes

// `dish` is a position in the evening's list, and `foot` is the middle of the dish's base.
pub data Perch { dish: Size, knot: Point, foot: Point }

// Every dish fits in the square round its halo. These are in the dish's own units.
pub const halo_radius = 35.0
pub const halo_rise = 27.0

pub fn scale(plot: Plot) -> F64 { plot.font_size() / 23.0 }

// The side of that square in pixels, with one to spare.
fn side(plot: Plot) -> F64 { 2.0 * halo_radius * scale(plot) + 1.0 }

pub fn highest_foot(plot: Plot) -> F64 {
  plot.below_short_key() + (halo_rise + halo_radius) * scale(plot)
}

// The ribbon from the last knot to the dish, without the knot.
pub fn Perch.tail(self) -> List<Point> {
  if @foot == @knot { return [] }
  leaving = Point { x: mix(@knot.x, @foot.x, 0.3), y: mix(@knot.y, @foot.y, 0.4) }
  arriving = Point { x: @foot.x, y: mix(@knot.y, @foot.y, 0.4) }
  shapes.curve(@knot, leaving, arriving, @foot, 8)[1..]
}

// A way to leave a knot, measured in squares, and how much worse it looks than staying put.
data Shift { across: F64, up: F64, cost: F64 }

const shifts: List<Shift> = cheapest_first()

// A ribbon never turns back down, since up is time. It's thin when it's level, so it's best to
// rise.
fn cheapest_first() -> List<Shift> {
  var all = List<Shift>()
  for row in 0..=20 {
    for column in -48..=48 {
      (across, up) = (F64(column) / 4.0, F64(row) / 4.0)
      all.push(Shift { across, up, cost: across.hypot(up) + max(across.abs() - 2.0 * up, 0.0) })
    }
  }

  all.sort_with((a, b) => a.cost < b.cost)
  all
}

const cost_of_hiding_a_ribbon = 3.0

// A low sky has no room for a second row. There it's better to overlap than to stray along the
// street.
fn cost_of_covering_a_dish(plot: Plot) -> F64 {
  room = routes.level(plot, F64(clock.last_call)) - highest_foot(plot)
  if room < side(plot) { 3.0 } else { 100.0 }
}

pub fn of_pots(plot: Plot, dishes: [Dish]) -> List<Perch> {
  arrange(plot, dishes, [], dish => dish.recipe == :pot)
}

// Once the pots are on the chart, the declared dishes fade and make way for them.
pub fn of_declared_cooking(plot: Plot, dishes: [Dish], pots: [Perch]) -> List<Perch> {
  arrange(plot, dishes, pots, dish => dish.food.course == :cooked and not dish.is_unrecorded())
}

pub fn of_unrecorded(plot: Plot, dishes: [Dish]) -> List<Perch> {
  arrange(plot, dishes, [], dish => dish.is_unrecorded())
}

// Returns the highest first. Drawn in that order, no ribbon crosses in front of a dish.
fn arrange(
  plot: Plot,
  dishes: [Dish],
  in_front: [Perch],
  is_shown: fn(Dish) -> Bool,
) -> List<Perch> {
  var perches = List<Perch>()
  for index, dish in dishes {
    if not is_shown(dish) { continue }
    knot = routes.knot(plot, dish.last_stop())
    perches.push(Perch { dish: index, knot, foot: knot })
  }

  // The highest knots have the least sky above them, so they choose first.
  perches.sort_with((a, b) => a.knot.y < b.knot.y)
  for i in 0..perches.size { perches[i] = settle(plot, perches, i, in_front) }
  perches.sort_with((a, b) => a.foot.y < b.foot.y)
  perches
}

// Finds the best perch for one dish. Those before it in the list have settled.
fn settle(plot: Plot, perches: [Perch], turn: Size, in_front: [Perch]) -> Perch {
  (square, top, knot) = (side(plot), highest_foot(plot), perches[turn].knot)
  left = plot.place(Point { x: 0.0, y: 0.0 }).x
  right = min(plot.place(Point { x: street_length, y: 0.0 }).x, plot.frame.width - square / 2.0)
  cost_of_covering = cost_of_covering_a_dish(plot)
  settled = perches[..turn]
  others_ends = settled.flat_map(other => other.tail() + [other.knot])
    + perches[turn + 1..].map(other => other.knot)

  var best = perches[turn], least: F64? = none
  for shift in shifts {
    if least is some(cost) and shift.cost >= cost { break }
    foot = Point { x: knot.x + shift.across * square, y: knot.y - shift.up * square }
    is_in_the_sky = left <= foot.x <= right and (shift.up == 0.0 or foot.y >= top)
    if not is_in_the_sky { continue }

    // To be under a dish that's in front is worse than to be among equals.
    covered = settled.count(other => overlap(foot, other.foot, square))
      + 3 * in_front.count(other => overlap(foot, other.foot, square))
    var cost = shift.cost + cost_of_covering * F64(covered)
    if least is some(lowest) and cost >= lowest { continue }

    perch = Perch { ..best, foot }
    tail = perch.tail()
    hidden = settled.count(other => hides(other.foot, tail, square))
      + if hides(foot, others_ends, square) { 1 } else { 0 }
    cost += cost_of_hiding_a_ribbon * F64(hidden)
    if least is some(lowest) and cost >= lowest { continue }
    (best, least) = (perch, cost)
  }

  best
}

// Two dishes that are a whole square apart only touch.
fn overlap(foot: Point, other: Point, square: F64) -> Bool {
  max((foot.x - other.x).abs(), (foot.y - other.y).abs()) < square - 0.01
}

// A dish's own paper takes up about this much of its square.
fn hides(foot: Point, points: [Point], square: F64) -> Bool {
  points.any(
    point => (point.x - foot.x).abs() < 0.4 * square
      and -0.1 * square < foot.y - point.y < 0.65 * square
  )
}
