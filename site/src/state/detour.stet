// A detour is a run of calls and journeys, from leaving the report until coming back to it.
import browser
import ./calling
import ./journey

// The buttons that can begin one.
pub table Opener | id: Literal {
  notebook       | "open-notebook"
  doors          | "open-doors"
  register       | "open-register"
}

var opener: Opener? = none

// A button that's used along the way doesn't take the place of the first.
pub fn begin_from(button: Opener) {
  if @opener is none { @opener = button }
}

// The keyboard goes on from where it left the report, even if that's now out of sight.
pub action end() {
  overlap if running

  began_from = @opener
  journey.leave()
  calling.leave()
  button = began_from else return

  // A caption's button can't take the focus until the caption shows again.
  await next_draw()
  document.get_element_by_id(button.id)?.focus(prevent_scroll: true)
}

task forget_opener {
  run while journey.followed is none and calling.house is none

  @opener = none
}
