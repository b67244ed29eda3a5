// What the page tests share.
import test_tabs { BoundingBox, BrowserTab, css, open_blank_tab, wait }
import ./story/script { Scene }

// The evenings on which the charts and the figures are read back. After case 7 and the usual case
// come those with the fewest and the most dates to spare, the tallest bars of dates and of bread,
// and the lightest weight on the scales.
pub fn each_case() -> Int { each(7, 1446, 655, 8642, 4646, 7510, 2830) }

// Most tests ask for less motion, so that they needn't wait for things to settle.
pub fn open_case(seed: Int, is_still: Bool = true) -> BrowserTab {
  tab = open_blank_tab()
  tab.resize(1280, 800)
  tab.set_reduced_motion(is_still)
  tab.visit("/?seed={seed}")
  tab
}

// Scrolls until the middle of a scene is at this height in the window.
pub fn read_to(tab: BrowserTab, scene: Scene, eye_level: F64 = 400.0) {
  box = tab.bounding_box(css("#scene-{scene.name}"))
  tab.scroll_by(css("#clock"), 0.0, box.y + box.height / 2.0 - eye_level)
  wait(100ms)
}

// Every whole number in the elements that match, in order.
pub fn numbers(tab: BrowserTab, selector: Str) -> List<Int> {
  var found = List<Int>(), digits = ""
  for letter in (tab.texts(css(selector)).join(" ").replace(",", "") + " ").chars {
    if letter.is_digit() {
      digits.push_char(letter)
    } else if digits.to_int() is some(number) {
      found.push(number)
      digits.clear()
    }
  }

  found
}

// Which house something is in line with on the screen, counting from 0.
pub fn house_behind(tab: BrowserTab, box: BoundingBox) -> Int {
  tab.bounding_boxes(css(".house")).count(house => house.x + house.width < box.x + box.width / 2.0)
}

pub fn stamped_doors(tab: BrowserTab) -> List<Int> {
  tab.bounding_boxes(css("#tableware .stamp")).map(box => house_behind(tab, box) + 1)
}

// The number of the door whose cook is at her window.
pub fn open_window(tab: BrowserTab) -> Int { house_behind(tab, tab.bounding_box(css(".cook"))) + 1 }

pub fn front_door(door: Int) -> Text { css(".house:nth-child({door}) .front-door") }
pub fn under_chart(door: Int) -> Text { css(".house-label:nth-of-type({door}) .figure") }

pub fn knock_at(tab: BrowserTab, door: Int) {
  tab.click("Knock at a door")
  tab.click(css(".door-list button:nth-child({door})"))
}

pub fn follow(tab: BrowserTab, dish: Str) {
  tab.click("Follow a dish")
  tab.click(dish)
}

pub fn tab_to(tab: BrowserTab, target: Str) {
  for _ in 0..30 {
    if tab.is_focused(target) { return }
    tab.press("tab")
  }

  expect tab.is_focused(target)
}

pub fn middle(box: BoundingBox) -> (F64, F64) {
  (box.x + box.width / 2.0, box.y + box.height / 2.0)
}

// Scrolls a list to its end, and checks that its lines were wholly in sight on the way.
pub fn can_read_all(tab: BrowserTab, list: Str, lines: Str, window: (Int, Int)) -> Bool {
  frame = tab.bounding_box(css(list))
  expect frame.y >= 0.0 and frame.y + frame.height <= F64(window.1)
  expect frame.x >= 0.0 and frame.x + frame.width <= F64(window.0)
  expect not tab.overflows_horizontally(css("{list}, {list} div"))
  for i in 0..tab.count(css(lines)) {
    var line = tab.bounding_boxes(css(lines))[i]
    if line.y + line.height > frame.y + frame.height {
      tab.scroll_by(css(list), 0.0, (line.y - frame.y).floor())
      line = tab.bounding_boxes(css(lines))[i]
    }

    // A list scrolls by whole pixels.
    if line.y < frame.y - 1.0 or line.y + line.height > frame.y + frame.height + 1.0 {
      return false
    }
  }

  true
}
