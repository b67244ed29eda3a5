// Where and when the stage is seen from. That follows the report, except on a detour.
import ../art/shapes { ease }
import ../rules/clock
import ../rules/dishes { Dish }
import ../story/camera { Camera }
import ../story/passing
import ../story/script
import ./case_file
import ./detour
import ./display
import ./journey
import ./reading

const glide_milliseconds = 800.0

var gliding_from: Camera? = none
var glided = 0.0

pub live frame = display.frame

pub live minute = match detour.current {
  some(:call(_)) => F64(clock.home_time)
  some(:journey(_)) => journey.minute
  none => script.minute_at(reading.position)
}

pub live whole_minute = @minute.floor().to_int_clamped(clock.table_laid, clock.home_time)
pub live has_sun_set = @whole_minute >= clock.sunset

live aim: Camera = match detour.current {
  some(:call(house)) => camera.call_at(@frame, house)
  some(:journey(index)) => aim_at(case_file.tonight.dishes[index]) else scripted_aim()
  none => scripted_aim()
}

fn aim_at(dish: Dish) -> Camera? {
  camera.follow(@frame, passing.position(dish, try passing.progress_at(dish, @minute)).x)
}

fn scripted_aim() -> Camera {
  script.camera_at(reading.position, @frame, case_file.findings)
}

pub live seen_from: Camera = @gliding_from.map(from => from.toward(@aim, @glided)) else @aim

// Call this just before a change that would make the camera jump, and it moves smoothly instead.
pub action glide() {
  restart if running

  if not display.prefers_stillness {
    @gliding_from = @seen_from
    @glided = 0.0
    began = await Window.next_frame()
    while @glided < 1.0 {
      now = await Window.next_frame()
      @glided = ease(now - began, 0.0, glide_milliseconds)
    }
  }

  @gliding_from = none
}
