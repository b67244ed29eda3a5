// Where and when the stage is seen from.
import ../rules/clock
import ../story/camera { Frame }

pub var frame = Frame { width: 1280.0, height: 800.0, left: 400.0 }
pub var minute = F64(clock.table_laid)
pub live seen_from = camera.stroll(@frame, 300.0)
pub live has_sun_set = @minute >= F64(clock.sunset)
