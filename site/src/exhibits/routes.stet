// Where the ribbons go on the chart. Across is a place at the table, and up is the time.
import ../art/shapes { Point, mix }
import ../art/street_plan { sill_of, spot }
import ../rules/clock
import ../rules/dishes { Dish, Stop }
import ../rules/places { House }
import ./plot { Plot }

const points_per_leg = 12

pub fn level(plot: Plot, minute: F64) -> F64 {
  plot.base() - plot.height() * (minute - F64(clock.supper)) / F64(clock.home_time - clock.supper)
}

// Nothing moves before supper, so earlier stops are on the chart's base.
pub fn knot(plot: Plot, stop: Stop) -> Point {
  Point { x: plot.place(spot(stop.place)).x, y: level(plot, F64(max(stop.minute, clock.supper))) }
}

// A smooth line through every knot.
pub fn route(plot: Plot, dish: Dish) -> List<Point> {
  knots = dish.stops.map(stop => knot(plot, stop))
  var line: List<Point> = [knots[0]]
  for i in 1..knots.size {
    (from, to) = (knots[i - 1], knots[i])
    leaving = Point { x: from.x + drift(knots, i - 1), y: mix(from.y, to.y, 0.33) }
    arriving = Point { x: to.x - drift(knots, i), y: mix(from.y, to.y, 0.67) }
    line.extend(shapes.curve(from, leaving, arriving, to, points_per_leg)[1..])
  }

  line
}

// How strongly the line is moving sideways as it passes a knot.
fn drift(knots: [Point], i: Size) -> F64 {
  if i == 0 or i == knots.size - 1 { 0.0 } else { (knots[i + 1].x - knots[i - 1].x) / 6.0 }
}

// The missing start of an unrecorded dish's ribbon, from its first knot back to a window.
pub fn way_back(plot: Plot, dish: Dish, kitchen: House) -> List<Point> {
  (from, to) = (knot(plot, dish.first_stop()), plot.place(sill_of(kitchen)))
  leaving = Point { x: from.x, y: mix(from.y, to.y, 0.4) }
  shapes.curve(from, leaving, Point { x: to.x, y: mix(from.y, to.y, 0.2) }, to, 40)
}
