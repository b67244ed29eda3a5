// Fitting the paper street into the reader's window.
import ../art/shapes { Point, mix }
import ../art/street_plan { house_middle, sill_of, street_length }
import ../rules/places { House }

// The style sheets choose where the captions go. They're beside the street in a wide window, and
// below it in a tall one (styles/report.css). In a small, wide one they take turns with it
// (styles/small.css).
pub type Layout = wide | tall | small

// The stage's size in pixels. Captions cover it as far as `left`. `text_scale` is how many times as
// much room the page's words take as they do with the usual font.
pub data Frame { layout: Layout, width: F64, height: F64, left: F64, text_scale: F64 = 1.0 }

pub fn Frame.clear_width(self) -> F64 { @width - @left }
pub fn Frame.middle(self) -> F64 { @left + @clear_width() / 2.0 }

// The smaller frame in which the usual font would be laid out in the same way.
pub fn Frame.at_usual_font(self) -> Frame {
  scale = @text_scale
  Frame { layout: @layout, width: @width / scale, height: @height / scale, left: @left / scale }
}

// `x` is the part of the street that's in the middle of the clear area, and `floor` is the y at
// the foot of the stage. `pixel` is how much of the street one pixel covers.
pub data Camera { x: F64, floor: F64, pixel: F64 }

fn fit(frame: Frame, width: F64, height: F64) -> F64 {
  max(width / frame.clear_width(), height / frame.height)
}

// Shows a few houses, with the sky above them.
pub fn stroll(frame: Frame, x: F64) -> Camera {
  Camera { x, floor: 270.0, pixel: fit(frame, 560.0, 1120.0) }
}

// Shows one house and its stretch of the table.
pub fn close_up(frame: Frame, x: F64) -> Camera {
  Camera { x, floor: 255.0, pixel: fit(frame, 560.0, 780.0) }
}

// In a small window, a card takes this share of the width, up to so many pixels at the usual font.
// Both must match the width of `#journey, #call` in styles/small.css.
const card_share = 0.6
const widest_card = 320.0

// How much of the clear area a card covers. In the other layouts it stands where the captions do.
fn Frame.card_width(self) -> F64 {
  if @layout == :small { min(@width * card_share, widest_card * @text_scale) } else { 0.0 }
}

fn Camera.beside_card(self, frame: Frame) -> Camera {
  Camera { ..self, x: @x - @pixel * frame.card_width() / 2.0 }
}

// Shows a dish on its journey.
pub fn follow(frame: Frame, x: F64) -> Camera { close_up(frame, x).beside_card(frame) }

// Shows the house that's being called on. A small window only has room for its kitchen.
pub fn call_at(frame: Frame, house: House) -> Camera {
  if frame.layout != :small { return close_up(frame, house_middle(house)) }
  at_window(Frame { ..frame, left: frame.card_width() }, sill_of(house).x).beside_card(frame)
}

pub fn at_window(frame: Frame, x: F64) -> Camera {
  Camera { x, floor: 135.0, pixel: fit(frame, 400.0, 560.0) }
}

// Shows the whole street along the foot of the stage, which leaves the sky for a chart.
pub fn overview(frame: Frame) -> Camera {
  pixel = fit(frame, street_length * 1.1, 3600.0)
  room_for_labels = if frame.layout == :small { 16.0 } else { 44.0 }
  Camera { x: street_length * 0.485, floor: 230.0 + room_for_labels * pixel, pixel }
}

pub fn Camera.toward(self, other: Camera, part: F64) -> Camera {
  Camera {
    x: mix(@x, other.x, part),
    floor: mix(@floor, other.floor, part),
    pixel: mix(@pixel, other.pixel, part),
  }
}

// Where a point of the street appears on the stage.
pub fn Camera.project(self, frame: Frame, point: Point) -> Point {
  Point {
    x: frame.middle() + (point.x - @x) / @pixel,
    y: frame.height + (point.y - @floor) / @pixel,
  }
}

// A sheet that's further back slides by more slowly. The street's own pace is 1.
pub fn Camera.at_pace(self, pace: F64) -> Camera {
  Camera { ..self, x: mix(street_length / 2.0, @x, pace) }
}

test "the overview keeps the whole street clear of the captions" (width: u8, height: u8) {
  frame = Frame {
    layout: :wide,
    width: 700.0 + 10.0 * F64(width),
    height: 200.0 + 5.0 * F64(height),
    left: 400.0,
  }

  camera = overview(frame)
  expect camera.project(frame, Point { x: 0.0, y: 0.0 }).x > frame.left
  expect camera.project(frame, Point { x: street_length, y: 0.0 }).x < frame.width
}
