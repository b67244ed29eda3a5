// Playing back the evening of the dish that's being followed. detour.stet opens and ends a journey.
import ../rules/dishes { Dish }
import ../story/passing
import ./case_file
import ./detour
import ./display
import ./viewpoint

pub var minute = 0.0
pub var is_playing = false
pub var times_begun = 0

// The reader has scrolled the list of stops by a key, so it mustn't go back to the dish's.
pub var is_browsing = false

pub live dish: Dish? = detour.followed.map(index => case_file.tonight.dishes[index])

pub fn start(chosen: Dish) {
  @times_begun += 1
  @is_browsing = false
  @is_playing = not display.prefers_stillness
  @minute = F64(if @is_playing { chosen.first_stop().minute } else { chosen.last_stop().minute })
}

pub fn pause() { @is_playing = false }
pub fn browse() { @is_browsing = true }

// Goes on from where it was paused, or starts again if the journey is over.
pub fn play() {
  chosen = @dish else return
  if @minute >= F64(chosen.last_stop().minute) { skip_to(chosen.first_stop().minute) }
  @is_playing = true
  @is_browsing = false
}

pub fn skip_to(stop_minute: Int) {
  viewpoint.glide()
  @minute = F64(stop_minute)
  @is_playing = false
  @is_browsing = false
}

task advance {
  run while @is_playing and detour.followed is not none

  var last_frame = await Window.next_frame()
  while @is_playing {
    now = await Window.next_frame()
    seconds = min(now - last_frame, 100.0) / 1000.0
    last_frame = now
    chosen = @dish else return
    @minute = passing.replay(chosen, @minute, seconds)
    @is_playing = @minute < F64(chosen.last_stop().minute)
  }
}
