// The answer is further down the same page, so only the reader may move the report on.
import sim { always }
import test_tabs { BrowserTab, css, wait }
import ./reader { open_case, read_to }
import ./story/script { Scene }

with test_tabs

test "making the window shorter doesn't skip from the question to the answer" {
  tab = open_case(7)
  read_to(tab, :invitation)
  tab.resize(1280, 660)
  wait(100ms)
  expect tab.texts(css("figcaption b, .speech")) == ["The twelve kitchens"]
}

// A laptop, its window halved and zoomed, and a phone and a tablet held each way.
const windows: List<(Int, Int)> = [
  (640, 800), (1024, 640), (390, 750), (750, 340), (820, 1100), (1180, 750), (1280, 800),
]

// Returns the height in the window at which captions are then read.
fn resize(tab: BrowserTab, window: (Int, Int)) -> F64 {
  (width, height) = window
  tab.resize(width, height)
  wait(50ms)
  covered = if height >= width { tab.bounding_box(css("#stage")).height } else { 0.0 }
  (covered + F64(height)) / 2.0
}

fn is_reading(tab: BrowserTab, scene: Scene, eye_level: F64) -> Bool {
  (reader.middle(tab.bounding_box(css("#scene-{scene.name}"))).1 - eye_level).abs() < 10.0
}

test "a caption stays at eye level, whatever shape the window takes" {
  set_time_limit(5m)
  tab = open_case(7)
  for scene in [Scene.terms, :sunset, :pots, :invitation, :elimination, :accounts] {
    read_to(tab, scene)
    for window in windows { expect is_reading(tab, scene, resize(tab, window)) }
  }
}

test "Back and Forward return to the same caption, even if the window has changed since" {
  set_time_limit(5m)
  tab = open_case(7)
  read_to(tab, :recommendations)
  tab.click("Open the case")
  read_to(tab, :invitation)
  for window in windows {
    tab.back()
    eye_level = resize(tab, window)
    expect is_reading(tab, :recommendations, eye_level)
    tab.forward()
    wait(50ms)
    expect is_reading(tab, :invitation, eye_level)
  }
}

fn comes_back_to_the_question(tab: BrowserTab, go: fn()) -> Bool {
  always(
    () => tab.count(css(".beacon, .steam")) == 0 or tab.address() != "/?seed=8",
    () => {
      go()
      wait(100ms)
    },
  )

  tab.texts(css("figcaption b, .speech")) == ["The twelve kitchens"]
    and is_reading(tab, :invitation, 330.0)
}

test "Back from another address returns to the question, though the window is now shorter" {
  set_time_limit(2m)
  tab = open_case(8)
  read_to(tab, :invitation)
  tab.visit("/?seed=9")
  tab.resize(1280, 660)
  expect comes_back_to_the_question(tab, () => tab.back())
}

test "Forward after a reload returns to the question, though the window is now shorter" {
  set_time_limit(2m)
  tab = open_case(7)
  read_to(tab, :recommendations)
  tab.click("Open the case")
  read_to(tab, :invitation)
  tab.back()
  tab.reload()
  tab.resize(1280, 660)
  expect comes_back_to_the_question(tab, () => tab.forward())
}

test "a swipe beside the register doesn't move the report behind it" {
  tab = open_case(7)
  read_to(tab, :invitation)
  tab.click("Follow a dish")
  tab.finger_down(css(".register"), -100.0, 700.0)
  tab.finger_move(css(".register"), -100.0, 50.0)
  tab.finger_up()
  wait(100ms)
  tab.press("escape")
  expect is_reading(tab, :invitation, 400.0)

  read_to(tab, :elimination)
  expect is_reading(tab, :elimination, 400.0)
}
