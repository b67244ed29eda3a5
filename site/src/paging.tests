// Someone who reads a page at a time must be shown every clue before the question.
import random
import test_tabs { BrowserTab, css, wait }
import ./reader { open_case, resize }

with test_tabs

test "at 960 by 1000, Space shows the Sukkari's row on the way to the question" {
  set_time_limit(2m)
  tab = open_case(1446)
  tab.resize(960, 1000)
  row = css("#scene-dates_counted tr", text: "Sukkari 337 278 848")
  var was_shown = false
  while tab.bounding_box(css("#scene-invitation")).y > 1000.0 {
    tab.press("space")
    wait(20ms)
    box = tab.bounding_box(row)
    if box.y >= 560.0 and box.y + box.height <= 1000.0 { was_shown = true }
  }

  expect was_shown
}

// No line of a caption is taller than this, even a table's row or a button's. The title's may be,
// but it's in sight from the start.
const line_height = 48.0

// The top of the part of the window where a caption can be read.
fn top_of_the_page(tab: BrowserTab, window: (Int, Int)) -> F64 {
  column = tab.bounding_box(css("#report"))
  cover = tab.bounding_box(css(if window.1 >= window.0 { "#stage" } else { "#tags" }))
  if cover.x < column.width { cover.y + cover.height } else { 0.0 }
}

// Returns how far down the report is afterwards.
fn turn_page(tab: BrowserTab, key: Str) -> F64 {
  tab.press(key)
  -tab.bounding_box(css("#report")).y
}

test "paging from one end to the other brings every line of all 22 captions wholly into sight" {
  set_time_limit(10m)
  window = each((960, 1000), (768, 1024), (1080, 1800), (390, 800), (1280, 800), (400, 240))
  key = each("space", "pagedown", "pageup")
  tab = open_case(1446)
  resize(tab, window)
  (captions, top) = (tab.bounding_boxes(css(".caption")), top_of_the_page(tab, window))
  expect captions.size == 22

  var stops: List<F64> = [turn_page(tab, if key == "pageup" { "end" } else { "home" })]
  loop {
    stop = turn_page(tab, key)
    if stops.has(stop) { break }
    stops.push(stop)
  }

  // A line might start at any pixel of its caption.
  for caption in captions {
    var line = caption.y
    while line + line_height <= caption.y + caption.height {
      expect stops.any(stop => top <= line - stop <= F64(window.1) - line_height)
      line += 1.0
    }
  }
}

test "in any window, a page moves the report on, and keeps a whole line of the last in sight" {
  set_time_limit(5m)
  var rng = random.new(1)
  drawn = List.filled_by(16, _ => (rng.between(400, 2000), rng.between(240, 2000)))
  tab = open_case(1446)
  for window in [(400, 240), (400, 612), (320, 568), (480, 500), (568, 300)] + drawn {
    resize(tab, window)
    expect turn_page(tab, "home") == 0.0
    room = F64(window.1) - top_of_the_page(tab, window)
    for (forward, back) in [("space", "shift+space"), ("pagedown", "pageup")] {
      expect room / 2.0 < turn_page(tab, forward) <= room - line_height
      expect turn_page(tab, back) == 0.0
    }
  }
}
