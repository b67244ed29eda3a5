// The evening's timetable, in minutes since midnight.

pub const table_laid = 17 * 60 + 30
pub const sunset = 18 * 60 + 42

// The fast is broken with a date, and then nothing moves until people are back from prayer.
pub const supper = 19 * 60

// From here on, dishes only go to those who still have room.
pub const last_call = 20 * 60 + 30

// The tubs come out, and all that's left goes into them.
pub const packing = 20 * 60 + 52
pub const home_time = 21 * 60

pub fn time_text(minute: Int) -> Text { "{minute / 60}:{(minute % 60).zero_pad(2)}" }

expect time_text(sunset) == "18:42"
expect time_text(supper + 5) == "19:05"
