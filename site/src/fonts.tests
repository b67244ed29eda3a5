// The page has to suit any of the browser's fonts from 16 to 24. A test can't choose the font, so
// test/large_font.sh runs these again in a browser that has another.
import test_tabs { BoundingBox, BrowserTab, css, wait }
import ./reader { knock_at, numbers, open_case, read_to }
import ./sight { is_in_the_clear, is_within, scroll_until, shows_whole_chart }

with test_tabs

// The script rewrites this line.
const font_size = 16

fn open_at(window: (Int, Int)) -> BrowserTab {
  tab = open_case(1446)
  read_to(tab, :dates_counted)
  resize(tab, window)
  tab
}

fn resize(tab: BrowserTab, window: (Int, Int)) {
  tab.resize(window.0, window.1)
  wait(50ms)

  // A picture in a table is sized by its words, so this shows that they grow with the font.
  picture = tab.bounding_boxes(css("#scene-bread .specimen svg"))[0]
  expect (picture.width - 1.4 * 0.95 * F64(font_size)).abs() < 0.1
}

fn encloses(outer: BoundingBox, inner: BoundingBox) -> Bool {
  is_within(BoundingBox { ..inner, x: inner.x - outer.x, y: inner.y - outer.y }, outer)
}

test "in brief: at 640 by 330, the twelve kitchens can be seen, and each choice read and pressed" {
  set_time_limit(2m)
  tab = open_at((640, 330))
  expect scroll_until(tab, :invitation, () => shows_whole_chart(tab))
  expect tab.count(css(".tag")) == 12 and tab.count(css(".choices button")) == 8
  expect not tab.overflows_horizontally(css(".choices button"))
  for number in 1..=8 {
    choice = ".choices button:nth-child({number})"
    tab.scroll_by(css("#clock"), 0.0, tab.bounding_box(css(choice)).y - 165.0)
    expect is_in_the_clear(tab, choice, "#tags")
    tab.click(css(choice))
    expect tab.attribute(css(choice), "aria-pressed") == "true"
  }
}

test "in brief: all the dates' figures can be read, and No. 11's card keeps its four buttons" {
  set_time_limit(2m)
  tab = open_at(each((640, 330), (1024, 700), (1280, 800)))
  expect scroll_until(tab, :dates_counted, () => shows_whole_chart(tab))
  expect tab.count(css(".bar text")) == 24 and numbers(tab, ".home[data-house='8'] text") == [111]

  knock_at(tab, 11)
  (card, buttons) = (tab.bounding_box(css("#call")), tab.bounding_boxes(css(".ways-on > button")))
  expect buttons.size == 4 and buttons.all(button => encloses(card, button))
}
