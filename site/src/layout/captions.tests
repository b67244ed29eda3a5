// Each caption fits its window, and the clock and its buttons keep off it.
import test_tabs { css }
import ../reader { open_case, read_to, resize }
import ../story/script { Scene }
import ./windows { open_in_each_small_window, wide_windows }

with test_tabs

test "in any small, wide window, each caption can be scrolled clear of the clock, and fits across" {
  set_time_limit(2m)
  tab = open_in_each_small_window()
  (window, tags) = (tab.bounding_box(css("#stage")), tab.bounding_boxes(css("#tags > *")))
  expect not tab.overflows_horizontally(css("html, .caption"))
  expect tags.all(tag => tag.y + tag.height < window.height / 4.0)
  for caption in tab.bounding_boxes(css(".caption")) {
    expect caption.y >= 0.0 and tags.all(tag => not tag.overlaps(caption))
  }
}

test "at any font, in any wide window, each caption holds all that's in it, and clears the clock" {
  set_time_limit(2m)
  tab = open_case(1446)
  for window in wide_windows() {
    resize(tab, window)
    tab.press("home")
    expect not tab.overflows_horizontally(css("html, .caption, .caption :is(div, p, button)"))
    tags = tab.bounding_boxes(css("#tags > *"))
    expect tab.bounding_boxes(css(".caption")).all(box => tags.all(tag => not tag.overlaps(box)))
  }
}

test "in any wide window, the clock and its button keep off the report and the charts' headings" {
  set_time_limit(3m)
  (width, height) = each((568, 300), (667, 320), (844, 350), (720, 600), (1280, 800))
  tab = open_case(7)
  tab.resize(width, height)
  for scene in [Scene.title, :pots] {
    read_to(tab, scene, eye_level: F64(height) / 2.0)
    tags = tab.bounding_boxes(css("#tags > *"))
    for text in tab.bounding_boxes(css("#report, figcaption")) {
      expect tags.all(tag => not tag.overlaps(text) and tag.x + tag.width <= F64(width))
    }
  }
}
