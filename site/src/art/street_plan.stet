// Where things stand in the paper street. x runs from the first house's left wall, and y runs
// down from the doorsteps, so roofs have a negative y.
import ../rules/places { House, Place, house_count, places_per_house }
import ./shapes { Point }

pub const house_width = 480.0
pub const street_length = house_width * F64(house_count)

// The middle of the kitchen window's sill, from its own house's left wall.
pub const sill = Point { x: 310.0, y: -132.0 }
pub const tabletop = 94.0
pub const far_edge = 60.0
const near_edge = 116.0

pub fn house_left(house: House) -> F64 { F64(house) * house_width }
pub fn house_middle(house: House) -> F64 { house_left(house) + house_width / 2.0 }
pub fn sill_of(house: House) -> Point { Point { x: house_left(house) + sill.x, y: sill.y } }

pub fn spot(place: Place) -> Point {
  (offset, y) = match place.lane {
    :middle => (0.5, tabletop)
    :far_edge => (0.0, far_edge)
    :near_edge => (0.0, near_edge)
  }

  along = (F64(place.seat) + offset) * house_width / F64(places_per_house)
  Point { x: house_left(place.house) + along, y }
}

// The places on either side of an x, whose people can reach a dish there.
pub fn places_beside(x: F64) -> List<Place> {
  last = house_count * places_per_house - 1
  left = (x / house_width * F64(places_per_house) - 0.5).floor().to_int_clamped(0, last - 1)
  [left, left + 1].map(n => Place { house: n / places_per_house, seat: n % places_per_house })
}

expect places_beside(480.0) == [Place { house: 0, seat: 7 }, Place { house: 1, seat: 0 }]

test "any two places are over half a dish apart" {
  var spots = List<Point>()
  for house in 0..house_count {
    for seat in 0..places_per_house {
      spots.extend(places.Lane.all.map(lane => spot(Place { house, seat, lane })))
    }
  }

  for i, here in spots {
    expect spots[..i].all(there => (here.x - there.x).hypot(here.y - there.y) > 35.0)
  }
}
