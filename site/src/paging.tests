// Someone who reads a page at a time must be shown every clue before the question.
import test_tabs { css, wait }
import ./reader { open_case }

with test_tabs

test "at 960 by 1000, Space shows the Sukkari's row on the way to the question" {
  set_time_limit(2m)
  tab = open_case(1446)
  tab.resize(960, 1000)
  row = css("#scene-dates_counted tr", text: "Sukkari 337 278 848")
  var was_shown = false
  while tab.bounding_box(css("#scene-invitation")).y > 1000.0 {
    tab.press("space")
    wait(20ms)
    box = tab.bounding_box(row)
    if box.y >= 560.0 and box.y + box.height <= 1000.0 { was_shown = true }
  }

  expect was_shown
}
