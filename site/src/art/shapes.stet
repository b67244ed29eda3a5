// The scissors. A shape is SVG path data. Closed shapes all run clockwise, so any of
// them can be joined into one path without making holes where they overlap.

pub data Point { x: F64, y: F64 }

pub fn mix(from: F64, to: F64, part: F64) -> F64 { from + (to - from) * part }

fn Point.toward(self, other: Point, part: F64) -> Point {
  Point { x: mix(@x, other.x, part), y: mix(@y, other.y, part) }
}

// Points along a Bézier curve, including both of its ends.
pub fn curve(from: Point, leaving: Point, arriving: Point, to: Point, steps: Size) -> List<Point> {
  List.filled_by(steps + 1, step => {
    part = F64(step) / F64(steps)
    middle = leaving.toward(arriving, part)
    early = from.toward(leaving, part).toward(middle, part)
    early.toward(middle.toward(arriving.toward(to, part), part), part)
  })
}

// Goes smoothly from 0 to 1 as `value` goes from `low` to `high`.
pub fn ease(value: F64, low: F64, high: F64) -> F64 {
  part = ((value - low) / (high - low)).clamp(0.0, 1.0)
  part * part * (3.0 - 2.0 * part)
}

// A number from -1 to 1 that looks random, but is always the same for the same place.
pub fn wobble(x: F64, y: F64) -> F64 {
  noise = (x * 12.9898 + y * 78.233).sin() * 437.585
  (noise - noise.floor()) * 2.0 - 1.0
}

pub fn xy(x: F64, y: F64) -> Text { "{x.to_fixed(1)} {y.to_fixed(1)}" }

pub fn polygon(corners: [(F64, F64)]) -> Text { "M{corners.map(((x, y)) => xy(x, y)).join("L")}Z" }

pub fn rectangle(x: F64, y: F64, width: F64, height: F64) -> Text {
  polygon([(x, y), (x + width, y), (x + width, y + height), (x, y + height)])
}

// A rectangle that was cut by eye.
pub fn snip(x: F64, y: F64, width: F64, height: F64) -> Text {
  slip = min(min(width, height) * 0.06, 4.0)
  corners = [(x, y), (x + width, y), (x + width, y + height), (x, y + height)]
  polygon(corners.map(((a, b)) => (a + slip * wobble(a, b), b + slip * wobble(b, a))))
}

pub fn oval(x: F64, y: F64, x_radius: F64, y_radius: F64) -> Text {
  (radii, left) = (xy(x_radius, y_radius), xy(x - x_radius, y))
  "M{left}A{radii} 0 1 1 {xy(x + x_radius, y)}A{radii} 0 1 1 {left}Z"
}

pub fn disc(x: F64, y: F64, radius: F64) -> Text { oval(x, y, radius, radius) }

// A disc with a hole punched in it.
pub fn ring(x: F64, y: F64, radius: F64, hole: F64) -> Text {
  (radii, left) = (xy(hole, hole), xy(x - hole, y))
  "{disc(x, y, radius)}M{left}A{radii} 0 1 0 {xy(x + hole, y)}A{radii} 0 1 0 {left}Z"
}

// The top half of an oval.
pub fn dome(x: F64, y: F64, radius: F64, height: F64) -> Text {
  "M{xy(x - radius, y)}A{xy(radius, height)} 0 0 1 {xy(x + radius, y)}Z"
}

// The bottom half of an oval.
pub fn bowl(x: F64, y: F64, radius: F64, depth: F64) -> Text {
  "M{xy(x + radius, y)}A{xy(radius, depth)} 0 0 1 {xy(x - radius, y)}Z"
}

// A round-topped shape that stands on (x, y).
pub fn arch(x: F64, y: F64, radius: F64, height: F64) -> Text {
  spring = y - height + radius
  top = "A{xy(radius, radius)} 0 0 1 {xy(x + radius, spring)}"
  "M{xy(x - radius, y)}L{xy(x - radius, spring)}{top}L{xy(x + radius, y)}Z"
}

// An arch that comes to a point.
pub fn ogee(x: F64, y: F64, radius: F64, height: F64) -> Text {
  (left, right, top) = (x - radius, x + radius, y - height)
  (neck, shoulder, spring) = (top + radius * 0.35, top + radius * 0.45, top + radius * 1.2)
  up = "C{xy(left, shoulder)} {xy(x - radius * 0.3, neck)} {xy(x, top)}"
  down = "C{xy(x + radius * 0.3, neck)} {xy(right, shoulder)} {xy(right, spring)}"
  "M{xy(left, y)}L{xy(left, spring)}{up}{down}L{xy(right, y)}Z"
}

// A leaf that grows from (x, y). Its lean is in radians, clockwise from straight up.
pub fn leaf(x: F64, y: F64, length: F64, lean: F64, plumpness: F64 = 0.42) -> Text {
  (dx, dy) = (length * lean.sin(), -length * lean.cos())
  (mid_x, mid_y) = (x + dx * 0.45, y + dy * 0.45)
  out = "Q{xy(mid_x + dy * plumpness, mid_y - dx * plumpness)} {xy(x + dx, y + dy)}"
  "M{xy(x, y)}{out}Q{xy(mid_x - dy * plumpness, mid_y + dx * plumpness)} {xy(x, y)}Z"
}

// A thin crescent from one point to another at the same height. A negative sag bows it upward.
pub fn sliver(left: F64, right: F64, y: F64, sag: F64, thickness: F64) -> Text {
  middle = (left + right) / 2.0
  back = "Q{xy(middle, y + 2.0 * (sag + thickness))} {xy(left, y)}"
  "M{xy(left, y)}Q{xy(middle, y + 2.0 * sag)} {xy(right, y)}{back}Z"
}

// Cuts a shape `count` times, spaced evenly between `left` and `right`.
pub fn row_of(count: Size, left: F64, right: F64, cut: fn(F64) -> Text) -> Text {
  List.filled_by(count, i => cut(mix(left, right, (F64(i) + 0.5) / F64(count)))).join("")
}

expect rectangle(1.0, 2.0, 3.0, 4.0) == "M1.0 2.0L4.0 2.0L4.0 6.0L1.0 6.0Z"
expect row_of(2, 0.0, 8.0, x => "{x.to_fixed(0)};") == "2;6;"
expect [ease(-1.0, 0.0, 2.0), ease(1.0, 0.0, 2.0), ease(9.0, 0.0, 2.0)] == [0.0, 0.5, 1.0]
