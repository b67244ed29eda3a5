// How a dish moves between its stops. Its progress counts stops, so at 1.5 it's in the air halfway
// from the second to the third.
import ../art/shapes { Point, ease, mix }
import ../art/street_plan { spot }
import ../rules/dishes { Dish }

const minutes_in_hand = 2
const half_turn = 3.14159

// The minute at which a dish is picked up to be carried to a stop.
pub fn departure(dish: Dish, stop: Size) -> Int {
  require 1 <= stop < dish.stops.size

  max(dish.stops[stop].minute - minutes_in_hand, dish.stops[stop - 1].minute)
}

// Returns none if the dish hasn't reached the table yet.
pub fn progress_at(dish: Dish, minute: F64) -> F64? {
  reached = try dish.stops.find_last_where(stop => F64(stop.minute) <= minute)
  next = dish.stops.get(reached + 1) else return F64(reached)
  F64(reached) + ease(minute, F64(departure(dish, reached + 1)), F64(next.minute))
}

pub fn position(dish: Dish, progress: F64) -> Point { on_arc(dish, progress, 0.0) }

// Returns the line of a ribbon that's `length` stops long. It billows up once the dish has gone by.
pub fn trail(dish: Dish, progress: F64, length: F64) -> List<Point> {
  start = max(progress - length, 0.0)
  steps = ((progress - start) * 32.0).ceil().to_int_clamped(0, 1000)
  if steps == 0 { return [] }
  List.filled_by(steps + 1, step => {
    at = mix(start, progress, F64(step) / F64(steps))
    on_arc(dish, at, ease(progress - at, 0.0, 0.6))
  })
}

fn on_arc(dish: Dish, progress: F64, billow: F64) -> Point {
  last = dish.stops.size - 1
  leg = progress.floor().to_int_clamped(0, last)
  (from, to) = (spot(dish.stops[leg].place), spot(dish.stops[min(leg + 1, last)].place))
  part = progress - F64(leg)
  rise = if from == to { 0.0 } else { max((part * half_turn).sin(), 0.0) }
  height = 124.0 * rise.sqrt() + 120.0 * billow * rise
  Point { x: mix(from.x, to.x, part), y: mix(from.y, to.y, part) - height }
}

// Moves a replay's clock on by some real seconds. It hurries while the dish is standing still, but
// never past the moment when it's picked up or put down.
pub fn replay(dish: Dish, minute: F64, seconds: F64) -> F64 {
  next = dish.stops.find_where(stop => F64(stop.minute) > minute) else return minute
  picked_up = F64(departure(dish, next))
  if minute >= picked_up {
    return min(minute + 1.5 * seconds, F64(dish.stops[next].minute))
  }

  min(minute + seconds * if picked_up - minute > 12.0 { 40.0 } else { 12.0 }, picked_up)
}
