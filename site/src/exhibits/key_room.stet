// How much of the sky a chart leaves for its heading and its key, in pixels at the usual font. The
// figures follow `#exhibit figcaption` in styles/exhibits.css and styles/small.css, and
// layout/charts.tests fails if a key meets its chart.
import ../story/camera { Frame }

// The key has smaller type in a window up to this high. It must match the `max-height` in
// styles/exhibits.css.
const full_size_key_from = 560.0

// The clock, the heading and two lines of key end at 123 in full-size type, and at 90 in the
// smaller type. The rest of the room is for the figure on the tallest bar.
const room_for_full_size_key = 150.0
const room_for_compact_key = 112.0

// In a small window the heading shares its two lines with the key, and they end at 60.
const room_for_key_in_small_window = 76.0

// In a sky that's narrower than this, a key takes another line.
const narrow_sky = 320.0
const compact_line = 14.0

pub fn room_for_key(frame: Frame) -> F64 {
  if frame.layout == :small { return room_for_key_in_small_window }
  if frame.height >= full_size_key_from { return room_for_full_size_key }
  room_for_compact_key + if frame.clear_width() < narrow_sky { compact_line } else { 0.0 }
}

// A ribbon chart has no figures on top, so its dishes can borrow some of their room.
const spare_under_full_size_key = 18.0
const spare_under_compact_key = 8.0

// On a phone, the heading and a short key are a line each, and end at 74. They may wrap on a
// narrower one. The widest stays under the 700 at which styles/exhibits.css enlarges the type.
const room_for_short_key_on_phone = 76.0
const narrowest_phone = 370.0
const widest_phone = 680.0

pub fn room_for_short_key(frame: Frame) -> F64 {
  if frame.height >= full_size_key_from { return room_for_key(frame) - spare_under_full_size_key }
  is_phone = frame.layout == :tall and narrowest_phone <= frame.width <= widest_phone
  if is_phone { room_for_short_key_on_phone } else { room_for_key(frame) - spare_under_compact_key }
}
