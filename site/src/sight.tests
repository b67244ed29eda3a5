// Whether something can be seen: in the window, clear of what might cover it, or in a list.
import test_tabs { BoundingBox, BrowserTab, css, wait }
import ./story/script { Scene }

pub fn is_in_the_clear(tab: BrowserTab, selector: Str, clear_of: Str) -> Bool {
  (window, covers) = (tab.bounding_box(css("#stage")), tab.bounding_boxes(css(clear_of)))
  tab.bounding_boxes(css(selector))
    .all(box => is_within(box, window) and covers.all(cover => not cover.overlaps(box)))
}

pub fn is_within(box: BoundingBox, window: BoundingBox) -> Bool {
  0.0 <= box.x <= window.width - box.width and 0.0 <= box.y <= window.height - box.height
}

pub fn encloses(outer: BoundingBox, inner: BoundingBox) -> Bool {
  is_within(BoundingBox { ..inner, x: inner.x - outer.x, y: inner.y - outer.y }, outer)
}

// A list scrolls by whole pixels.
fn is_scrolled_into(line: BoundingBox, list: BoundingBox) -> Bool {
  list.y - 1.0 < line.y and line.y + line.height < list.y + list.height + 1.0
}

pub fn shows(tab: BrowserTab, list: Str, line: Str) -> Bool {
  is_scrolled_into(tab.bounding_box(css(line)), tab.bounding_box(css(list)))
}

// Scrolls a list to its end, and checks that its lines were wholly in sight on the way.
pub fn can_read_all(tab: BrowserTab, list: Str, lines: Str, window: (Int, Int)) -> Bool {
  frame = tab.bounding_box(css(list))
  expect frame.y >= 0.0 and frame.y + frame.height <= F64(window.1)
  expect frame.x >= 0.0 and frame.x + frame.width <= F64(window.0)
  expect not tab.overflows_horizontally(css("{list}, {list} div"))
  for i in 0..tab.count(css(lines)) {
    var line = tab.bounding_boxes(css(lines))[i]
    if line.y + line.height > frame.y + frame.height {
      tab.scroll_by(css(list), 0.0, (line.y - frame.y).floor())
      line = tab.bounding_boxes(css(lines))[i]
    }

    if not is_scrolled_into(line, frame) { return false }
  }

  true
}

pub fn shows_whole_chart(tab: BrowserTab) -> Bool {
  if tab.count(css("#exhibit")) == 0 { return false }
  (window, chart) = (tab.bounding_box(css("#stage")), tab.bounding_box(css("#exhibit > svg > g")))

  // A dish at the very end of the table may put its halo or its handle over the window's edge.
  marks = tab.bounding_boxes(css("#exhibit :is(text, .bar, .ribbon, .knot, .tag, .balance)"))
  marks.all(mark => is_within(mark, window))
    and tab.bounding_boxes(css(".caption, #tags, figcaption")).all(box => not box.overlaps(chart))
    and is_in_the_clear(tab, "figcaption", ".caption, #tags")
}

// Goes through a scene a little at a time, and returns false if what's wanted never shows.
pub fn scroll_until(
  tab: BrowserTab,
  scene: Scene,
  is_shown: fn() -> Bool,
  steps: Int = 10,
) -> Bool {
  eye_level = tab.bounding_box(css("#stage")).height / 2.0
  for step in steps * 3 / 10..steps {
    box = tab.bounding_box(css("#scene-{scene.name}"))
    tab.scroll_by(css("#clock"), 0.0, box.y + box.height * F64(step) / F64(steps) - eye_level)
    wait(20ms)
    if is_shown() { return true }
  }

  false
}
