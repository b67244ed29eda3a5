// The household that the reader is calling on. Like a journey, a call borrows the camera and the
// clock.
import ../rules/households { Household }
import ../rules/places { House }
import ../story/script { Scene }
import ./case_file
import ./journey
import ./progress
import ./reading
import ./viewpoint

pub var house: House? = none
var began_at = 0.0

pub live household: Household? = @house.map(at => case_file.tonight.households[at])
pub live doors_answer = Int(reading.scene) >= Int(Scene.discrepancy)

pub fn knock(door: House) {
  if not @doors_answer { return }
  journey.leave()
  viewpoint.glide()
  @house = door
  @began_at = reading.scrolled_to
  progress.note_call(door)
}

pub fn leave() {
  if @house is none { return }
  viewpoint.glide()
  @house = none
}

// What a call may show depends on the scene, so even a nudge into the next one ends it.
live has_scrolled_on =
  (reading.scrolled_to - @began_at).abs() > 0.2 or reading.scene != script.scene_at(@began_at)

task leave_when_scrolled {
  run while @house is not none and @has_scrolled_on

  leave()
}

task leave_with_the_evening {
  restart on case_file.tonight.seed

  leave()
}
