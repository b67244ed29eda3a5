// How far down the report the reader is, counted in scenes. scrolling.stet keeps the page there.
import ../story/script
import ./bookmarks
import ./case_file
import ./display
import ./history
import ./stand_in

// This goes by the address, so one case is never drawn at the place that another had reached.
pub live scrolled_to = match case_file.asked_for {
  some(seed) => bookmarks.place_in(seed)
  none => stand_in.place
}

// Someone who has asked for less motion gets a still picture for each scene.
pub live position = if display.prefers_stillness { @scrolled_to.round() } else { @scrolled_to }
pub live scene = script.scene_at(@position)

pub fn move_to(place: F64) {
  match case_file.asked_for {
    some(seed) => bookmarks.save(seed, place)
    none => stand_in.move_to(place)
  }
}

task arrive {
  restart on case_file.asked_for, history.times_returned

  stand_in.start_at_the_title()
  if case_file.asked_for is some(seed) { bookmarks.load(seed) }
}
