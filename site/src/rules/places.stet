// One table runs the length of the street, and each household sits outside its own door.

pub const house_count = 12
pub const places_per_house = 8

// Houses are counted from 0, so the number on the door is one more.
pub type House = Int where 0 <= it < house_count
pub type Seat = Int where 0 <= it < places_per_house

// Once the middle of the table is full, dishes go along its edges, between one seat and the last.
pub table Lane | first_seat: Seat {
  middle       | 0
  far_edge     | 1
  near_edge    | 1
}

// A spot on the table where a dish can stand, with someone sitting behind it.
pub data Place { house: House, seat: Seat, lane: Lane = :middle }

pub fn door(house: House) -> Text { "No.\u{a0}{house + 1}" }
