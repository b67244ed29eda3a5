// What a reader does, and reads off the page. sight.tests has what can be seen where.
import test_tabs { BoundingBox, BrowserTab, css, open_blank_tab, wait }
import ./rules/clock { time_text }
import ./rules/dishes { Dish }
import ./story/script { Scene }

// The evenings on which the charts and the figures are read back. After case 7 and the usual case
// come those with the fewest and the most dates to spare, the tallest bars of dates and of bread,
// and the lightest weight on the scales.
pub fn each_case() -> Int { each(7, 1446, 655, 8642, 4646, 7510, 2830) }

// Most tests ask for less motion, so that they needn't wait for things to settle.
pub fn open_case(seed: Int, is_still: Bool = true) -> BrowserTab {
  tab = open_blank_tab()
  tab.resize(1280, 800)
  tab.set_reduced_motion(is_still)
  tab.visit("/?seed={seed}")
  tab
}

// Scrolls until the middle of a scene is at this height in the window.
pub fn read_to(tab: BrowserTab, scene: Scene, eye_level: F64 = 400.0) {
  box = tab.bounding_box(css("#scene-{scene.name}"))
  tab.scroll_by(css("#clock"), 0.0, box.y + box.height / 2.0 - eye_level)
  wait(100ms)
}

pub fn resize(tab: BrowserTab, window: (Int, Int)) {
  tab.resize(window.0, window.1)
  wait(50ms)
}

// How much of the window's height the street hides. It only stands over the captions in a tall one.
pub fn covered_by_street(tab: BrowserTab, window: (Int, Int)) -> F64 {
  if window.1 >= window.0 { tab.bounding_box(css("#stage")).height } else { 0.0 }
}

// The height at which captions are read, once the window has this size.
pub fn eye_level_in(tab: BrowserTab, window: (Int, Int)) -> F64 {
  (covered_by_street(tab, window) + F64(window.1)) / 2.0
}

// Opens a case by keyboard, from the form at the end of the report.
pub fn open_from_the_end(tab: BrowserTab, seed: Int, eye_level: F64 = 400.0) {
  read_to(tab, :recommendations, eye_level: eye_level)
  tab.type("Case number", "{seed}")
  tab.press("enter")
}

pub fn settles_at_the_title(tab: BrowserTab) -> Bool {
  wait(100ms)
  tab.bounding_box(css("#report")).y == 0.0 and time_shown(tab) == "17:30"
}

pub fn time_shown(tab: BrowserTab) -> Text { tab.texts(css("#clock b"))[0] }

// Every whole number in the elements that match, in order.
pub fn numbers(tab: BrowserTab, selector: Str) -> List<Int> {
  var found = List<Int>(), digits = ""
  for letter in (tab.texts(css(selector)).join(" ").replace(",", "") + " ").chars {
    if letter.is_digit() {
      digits.push_char(letter)
    } else if digits.to_int() is some(number) {
      found.push(number)
      digits.clear()
    }
  }

  found
}

// Which house something is in line with on the screen, counting from 0.
pub fn house_behind(tab: BrowserTab, box: BoundingBox) -> Int {
  tab.bounding_boxes(css(".house")).count(house => house.x + house.width < box.x + box.width / 2.0)
}

pub fn stamped_doors(tab: BrowserTab) -> List<Int> {
  tab.bounding_boxes(css("#tableware .stamp")).map(box => house_behind(tab, box) + 1)
}

// The number of the door whose cook is at her window.
pub fn open_window(tab: BrowserTab) -> Int { house_behind(tab, tab.bounding_box(css(".cook"))) + 1 }

pub fn front_door(door: Int) -> Text { css(".house:nth-child({door}) .front-door") }
pub fn under_chart(door: Int) -> Text { css(".house-label:nth-of-type({door}) .figure") }

// The selector of a dish, by its position in the evening's list.
pub fn on_table(index: Int) -> Text { "#tableware [data-dish='{index}']" }

// Presses whatever is at this point of the target.
pub fn press_at(tab: BrowserTab, target: Str, x: F64, y: F64) {
  tab.point_at(target, x, y)
  tab.pointer_down()
  tab.pointer_up()
}

pub fn knock_at(tab: BrowserTab, door: Int) {
  tab.click("Knock at a door")
  tab.click(css(".door-list button:nth-child({door})"))
}

// From a call at No. 1, goes next door as far as `last`. `look` is given each door's number while
// its card is open.
pub fn walk_the_doors(tab: BrowserTab, look: fn(Int), last: Int = 12) {
  for door in 1..=last {
    look(door)
    if door < last { tab.click(css("#call .after")) }
  }
}

pub fn call_at_doors(tab: BrowserTab, last: Int = 12) {
  knock_at(tab, 1)
  walk_the_doors(tab, _ => {}, last: last)
}

// `dish` is its title in the register, or a `register_row`.
pub fn follow(tab: BrowserTab, dish: Str) {
  tab.click("Follow a dish")
  tab.click(dish)
}

pub fn register_row(row: Int) -> Text { css(".register tbody tr:nth-child({row}) button") }

pub fn is_following(tab: BrowserTab, dish: Dish) -> Bool {
  tab.texts(css("#journey time")) == dish.stops.map(stop => time_text(stop.minute))
}

pub fn tab_to(tab: BrowserTab, target: Str) {
  for _ in 0..30 {
    if tab.is_focused(target) { return }
    tab.press("tab")
  }

  expect tab.is_focused(target)
}

pub fn middle(box: BoundingBox) -> (F64, F64) {
  (box.x + box.width / 2.0, box.y + box.height / 2.0)
}
