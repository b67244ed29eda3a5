// Where and when the stage is seen from.
import ../rules/clock
import ../story/script
import ./reading

pub live frame = reading.frame
pub live seen_from = script.camera_at(reading.position, @frame)
pub live minute = script.minute_at(reading.position)

pub live whole_minute = @minute.floor().to_int_clamped(clock.table_laid, clock.home_time)
pub live has_sun_set = @whole_minute >= clock.sunset
