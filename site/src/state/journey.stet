// The dish that the reader is following. It borrows the stage's camera and its clock.
import ../rules/dishes { Dish }
import ../story/passing
import ./calling
import ./case_file
import ./reading
import ./viewpoint

// This is a position in the evening's list of dishes.
pub var followed: Size? = none
pub var minute = 0.0
pub var is_playing = false
pub var times_begun = 0
var began_at = 0.0

// The reader has scrolled the list of stops by a key, so it mustn't go back to the dish's.
pub var is_browsing = false

pub live dish: Dish? = @followed.map(index => case_file.tonight.dishes[index])

pub fn follow(index: Size) {
  calling.leave()
  viewpoint.glide()
  chosen = case_file.tonight.dishes[index]
  @followed = index
  @times_begun += 1
  @is_browsing = false
  @began_at = reading.scrolled_to
  @is_playing = not reading.prefers_stillness
  @minute = F64(if @is_playing { chosen.first_stop().minute } else { chosen.last_stop().minute })
}

pub fn pause() { @is_playing = false }
pub fn browse() { @is_browsing = true }

// Goes on from where it was paused, or starts again if the journey is over.
pub fn play() {
  chosen = @dish else return
  if @minute >= F64(chosen.last_stop().minute) { skip_to(chosen.first_stop().minute) }
  @is_playing = true
  @is_browsing = false
}

pub fn skip_to(stop_minute: Int) {
  viewpoint.glide()
  @minute = F64(stop_minute)
  @is_playing = false
  @is_browsing = false
}

pub fn leave() {
  if @followed is none { return }
  viewpoint.glide()
  @followed = none
  @is_playing = false
}

task advance {
  run while @is_playing

  var last_frame = await Window.next_frame()
  while @is_playing {
    now = await Window.next_frame()
    seconds = min(now - last_frame, 100.0) / 1000.0
    last_frame = now
    chosen = @dish else return
    @minute = passing.replay(chosen, @minute, seconds)
    @is_playing = @minute < F64(chosen.last_stop().minute)
  }
}

// Someone who scrolls on wants the report back.
task leave_when_scrolled {
  run while @followed is not none and (reading.scrolled_to - @began_at).abs() > 0.2

  leave()
}

task leave_with_the_evening {
  restart on case_file.tonight.seed

  leave()
}
