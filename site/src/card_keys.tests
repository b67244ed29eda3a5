// A key that's meant for a card never moves the report, or gives the cook away.
import test_tabs { BrowserTab, css, wait }
import ./reader { follow, knock_at, open_case, read_to, stamped_doors }

with test_tabs

const dates = "Ayeeyo Hodan’s plate of dates"

fn shows(tab: BrowserTab, list: Str, part: Str) -> Bool {
  (frame, box) = (tab.bounding_box(css(list)), tab.bounding_box(css(part)))

  // A list scrolls by whole pixels.
  frame.y - 1.0 < box.y and box.y + box.height < frame.y + frame.height + 1.0
}

test "after going next door, End and the other keys scroll the card" {
  tab = open_case(1446)
  read_to(tab, :invitation)
  question = tab.bounding_box(css("#scene-invitation"))
  knock_at(tab, 3)
  tab.click("Next door, No.\u{a0}4")
  tab.press("end")
  wait(100ms)
  expect tab.texts(css("#call h2")) == ["Alhaja Bisi, No. 4"]
  expect shows(tab, "#call-notes", ".sightings li:last-child")
  expect not shows(tab, "#call-notes", ".size")

  for key in ["pagedown", "down", "home"] { tab.press(key) }
  expect shows(tab, "#call-notes", ".size")
  tab.press("escape")
  expect tab.bounding_box(css("#scene-invitation")) == question and stamped_doors(tab).size == 4
}

test "End shows what a journey sent home as soon as it has opened, and the wheel still ends it" {
  set_time_limit(2m)
  tab = open_case(1446, is_still: each(true, false))
  tab.set_frame_rate(10)
  read_to(tab, :invitation)
  question = tab.bounding_box(css("#scene-invitation"))
  follow(tab, dates)
  tab.press("end")

  // With motion on, the dish reaches more of its stops meanwhile.
  wait(5s)
  expect tab.count(css("#journey")) == 1 and shows(tab, ".custody", ".fate")
  tab.click("Back to the report")
  expect tab.bounding_box(css("#scene-invitation")) == question

  follow(tab, dates)
  tab.scroll_by(css("#stage"), 0.0, 800.0)
  wait(100ms)
  expect tab.count(css("#journey")) == 0
}
