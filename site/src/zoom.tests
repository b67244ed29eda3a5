// Someone who zooms in has a small, wide window, and must still be able to solve the case.
import test_tabs { BoundingBox, BrowserTab, css, wait }
import ./reader { numbers, open_case }
import ./story/script { Scene }

with test_tabs

fn is_in_the_clear(tab: BrowserTab, selector: Str, clear_of: Str) -> Bool {
  (window, covers) = (tab.bounding_box(css("#stage")), tab.bounding_boxes(css(clear_of)))
  tab.bounding_boxes(css(selector))
    .all(box => is_within(box, window) and covers.all(cover => not cover.overlaps(box)))
}

fn is_within(box: BoundingBox, window: BoundingBox) -> Bool {
  0.0 <= box.x <= window.width - box.width and 0.0 <= box.y <= window.height - box.height
}

fn shows_whole_chart(tab: BrowserTab) -> Bool {
  tab.count(css("#exhibit")) == 1
    and is_in_the_clear(tab, "figcaption", ".caption, #tags")
    and is_in_the_clear(tab, "#exhibit > svg > g", ".caption, #tags, figcaption")
}

// Goes through a scene a little at a time, and returns false if what's wanted never shows.
fn scroll_until(tab: BrowserTab, scene: Scene, is_shown: fn() -> Bool) -> Bool {
  eye_level = tab.bounding_box(css("#stage")).height / 2.0
  for tenth in 3..10 {
    box = tab.bounding_box(css("#scene-{scene.name}"))
    tab.scroll_by(css("#clock"), 0.0, box.y + box.height * F64(tenth) / 10.0 - eye_level)
    wait(20ms)
    if is_shown() { return true }
  }

  false
}

test "at 300%, the reader can read the title, see the dates and the kitchens, and name the cook" {
  set_time_limit(2m)
  (width, height) = each((426, 266), (400, 240))
  tab = open_case(1446, is_still: each(true, false))
  tab.resize(width, height)
  expect is_in_the_clear(tab, "#scene-title :is(.kicker, h1)", "#tags > *")

  expect scroll_until(tab, :dates_declared, () => shows_whole_chart(tab))
  figures = numbers(tab, ".bar text")
  expect (figures.size, figures[0], figures[11]) == (12, 44, 62)

  expect scroll_until(tab, :invitation, () => shows_whole_chart(tab))
  expect tab.count(css(".tag [data-food]")) == 36
  expect scroll_until(tab, :invitation, () => is_in_the_clear(tab, ".choices", "#tags"))
  tab.click("Lalla Zohra, No.\u{a0}8")
  expect tab.is_visible("You have named Lalla Zohra. Read on.")
  expect tab.count(css("#tableware .stamp")) == 4
}
