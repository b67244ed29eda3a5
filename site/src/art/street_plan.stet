// Where things stand in the paper street. x runs from the first house's left wall, and y runs
// down from the doorsteps, so roofs have a negative y.
import ../rules/places { House, Place, house_count, places_per_house }
import ./shapes { Point }

pub const house_width = 480.0
pub const street_length = house_width * F64(house_count)

// The middle of the kitchen window's sill, from its own house's left wall.
pub const sill = Point { x: 310.0, y: -132.0 }
pub const tabletop = 94.0

pub fn house_left(house: House) -> F64 { F64(house) * house_width }
pub fn house_middle(house: House) -> F64 { house_left(house) + house_width / 2.0 }
pub fn sill_of(house: House) -> Point { Point { x: house_left(house) + sill.x, y: sill.y } }

pub fn spot(place: Place) -> Point {
  along = (F64(place.seat) + 0.5) * house_width / F64(places_per_house)
  Point { x: house_left(place.house) + along, y: tabletop }
}
