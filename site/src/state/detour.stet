// The call or the journey that has taken the reader away from the report. It borrows the stage's
// camera and its clock, and one leads on to another until the reader comes back.
import browser
import ../rules/households { Household }
import ../rules/places { House }
import ../story/script
import ./case_file
import ./journey
import ./progress
import ./reading
import ./viewpoint

// A journey has its dish's position in the evening's list.
pub type Detour = call(House) | journey(Size)

// The buttons that can begin one.
pub table Opener | id: Literal {
  notebook       | "open-notebook"
  doors          | "open-doors"
  register       | "open-register"
}

// To scroll by up to this much of a scene is only a nudge, and isn't scrolling on.
const longest_nudge = 0.2

pub var current: Detour? = none
var began_at = 0.0
var opener: Opener? = none

pub live host: Household? = if @current is some(:call(house)) {
  case_file.tonight.households[house]
} else {
  none
}

pub live followed: Size? = if @current is some(:journey(index)) { index } else { none }

pub fn knock(door: House) { begin(:call(door)) }
pub fn follow(index: Size) { begin(:journey(index)) }

// This replaces any detour that's open. The focus still goes back to the first opener.
pub fn begin(next: Detour, from: Opener? = none) {
  if next is :call(_) and not progress.doors_answer { return }
  viewpoint.glide()
  @current = next
  @began_at = reading.scrolled_to
  if @opener is none { @opener = from }
  match next {
    :call(house) => progress.note_call(house)
    :journey(index) => journey.start(case_file.tonight.dishes[index])
  }
}

// The keyboard goes on from where it left the report, even if that's now out of sight.
pub action end() {
  overlap if running

  began_from = @opener
  leave()
  button = began_from else return

  // A caption's button can't take the focus until the caption shows again.
  await next_draw()
  document.get_element_by_id(button.id)?.focus(prevent_scroll: true)
}

fn leave() {
  if @current is none { return }
  viewpoint.glide()
  @current = none
  @opener = none
}

live has_scrolled_on = (reading.scrolled_to - @began_at).abs() > longest_nudge

// What a call may show depends on the scene, so even a nudge into another ends it. A journey stays.
live is_left_behind = match @current {
  some(:call(_)) => @has_scrolled_on or reading.scene != script.scene_at(@began_at)
  some(:journey(_)) => @has_scrolled_on
  none => false
}

task leave_when_scrolled {
  run while @is_left_behind

  leave()
}

task leave_with_the_evening {
  restart on case_file.tonight.seed

  leave()
}
