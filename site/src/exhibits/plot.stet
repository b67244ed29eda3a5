// The part of the sky that a chart may use, in pixels. Each household's column is above its house.
import ../art/shapes { Point }
import ../art/street_plan { house_middle, house_width }
import ../rules/places { House }
import ../story/camera { Frame }
import ./key_room

pub data Plot { frame: Frame }

const above_the_roofs = -640.0

// Where a point of the street appears while the whole street is in view.
pub fn Plot.place(self, point: Point) -> Point { camera.overview(@frame).project(@frame, point) }

pub fn Plot.column(self, house: House) -> F64 { @place(Point { x: house_middle(house), y: 0.0 }).x }
pub fn Plot.column_width(self) -> F64 { house_width / camera.overview(@frame).pixel }
pub fn Plot.is_cramped(self) -> Bool { @column_width() < 52.0 }

// The heading and the key go above this.
pub fn Plot.top(self) -> F64 {
  @frame.text_scale * key_room.room_for_key(@frame.at_usual_font())
}

// The ribbon charts' key is short, so their dishes may fly up to here.
pub fn Plot.below_short_key(self) -> F64 {
  @frame.text_scale * key_room.room_for_short_key(@frame.at_usual_font())
}

pub fn Plot.base(self) -> F64 { @place(Point { x: 0.0, y: above_the_roofs }).y - 8.0 }
pub fn Plot.height(self) -> F64 { max(@base() - @top(), 40.0) }

// In a small window, the line-up and the scales stand in front of the houses, to be legible.
pub fn Plot.footing(self) -> F64 {
  if @frame.layout == :small { @place(Point { x: 0.0, y: 0.0 }).y } else { @base() }
}

pub fn Plot.headroom(self) -> F64 { @height() + @footing() - @base() }

pub fn Plot.font_size(self) -> F64 { (@column_width() * 0.22).clamp(9.5, 17.0) }
