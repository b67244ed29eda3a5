// Someone who zooms in has a small, wide window, and must still be able to solve the case.
import test_tabs { BoundingBox, BrowserTab, css }
import ./reader { follow, knock_at, numbers, open_case, read_to, register_row, resize }
import ./sight { is_in_the_clear, is_within, scroll_until, shows_whole_chart }
import ./story/script { Scene }

with test_tabs

test "at 300%, the reader can read the title, see the dates and the kitchens, and name the cook" {
  set_time_limit(2m)
  (width, height) = each((426, 266), (400, 240))
  tab = open_case(1446, is_still: each(true, false))
  tab.resize(width, height)
  expect is_in_the_clear(tab, "#scene-title :is(.kicker, h1)", "#tags > *")

  expect scroll_until(tab, :dates_declared, () => shows_whole_chart(tab))
  figures = numbers(tab, ".bar text")
  expect (figures.size, figures[0], figures[11]) == (12, 44, 62)

  expect scroll_until(tab, :invitation, () => shows_whole_chart(tab))
  expect tab.count(css(".tag [data-food]")) == 36

  // The choices leave only some 70 pixels to spare, which is less than a tenth of their scene.
  expect scroll_until(tab, :invitation, () => is_in_the_clear(tab, ".choices", "#tags"), steps: 20)
  tab.click("Lalla Zohra, No.\u{a0}8")
  expect tab.is_visible("You have named Lalla Zohra. Read on.")
  expect tab.count(css("#tableware .stamp")) == 4
}

// The smallest window, a nearly square one, a long strip, and some on either side of 568 by 300.
fn open_in_each_window() -> BrowserTab {
  (width, height) = each(
    (400, 240),
    (401, 400),
    (567, 560),
    (568, 299),
    (1200, 240),
    (568, 300),
    (640, 300),
    (568, 560),
    (1200, 320),
  )
  tab = open_case(7)
  tab.resize(width, height)
  tab
}

test "in any wide window, each chart can be seen whole, with its legend" {
  set_time_limit(5m)
  tab = open_in_each_window()
  for scene in [
    Scene.dates_declared, :dates_counted, :ribbons, :pots, :bread, :invitation, :elimination,
    :loose_ends, :accounts,
  ] {
    expect scroll_until(tab, scene, () => shows_whole_chart(tab))
    expect numbers(tab, ".house-label .figure") == List.filled_by(12, i => i + 1)
    if scene == :invitation {
      expect tab.bounding_boxes(css(".tag [data-food=flatbread]")).all(loaf => loaf.width >= 9.0)
    }
  }
}

test "in any wide window, each caption can be scrolled clear of the clock, and fits across" {
  set_time_limit(2m)
  tab = open_in_each_window()
  (window, tags) = (tab.bounding_box(css("#stage")), tab.bounding_boxes(css("#tags > *")))
  expect not tab.overflows_horizontally(css("html, .caption"))
  expect tags.all(tag => tag.y + tag.height < window.height / 4.0)
  for caption in tab.bounding_boxes(css(".caption")) {
    expect caption.y >= 0.0 and tags.all(tag => not tag.overlaps(caption))
  }
}

test "in any wide window, a journey shows its dish, its stop and its buttons" {
  set_time_limit(2m)
  tab = open_in_each_window()
  follow(tab, "Ayeeyo Hodan’s basket of bread")
  expect is_in_the_clear(tab, ".followed", "#journey, #tags")
  expect is_in_the_clear(tab, "#journey > *", "#tags")
  expect is_in_the_clear(tab, "[aria-current]", "#journey :is(h2, .row)")
}

// The clock is at its longest in a journey that has gone back to before sunset.
test "in any window, the clock and its two buttons keep clear of each other, the card and the cook" {
  set_time_limit(5m)
  is_calling = each(true, false)
  tab = open_case(2718)
  read_to(tab, :pots)
  knock_at(tab, 12)
  if not is_calling {
    follow(tab, register_row(1))
    tab.click(css("#stop-0 button"))
  }

  for (width, height) in [
    (320, 568), (390, 800), (400, 240), (401, 400), (567, 560), (1200, 240), (568, 300), (568, 560),
    (810, 600), (1280, 800),
  ] {
    resize(tab, (width, height))
    window = BoundingBox { x: 0.0, y: 0.0, width: F64(width), height: F64(height) }
    parts = tab.bounding_boxes(css("#tags > *, aside > *"))
    expect tab.count(css("#tags > *")) == 3 and not tab.overflows_horizontally(css("#tags > *"))
    expect parts.all(
      part => is_within(part, window) and parts.count(box => box.overlaps(part)) == 1
    )
    if is_calling {
      expect is_in_the_clear(tab, ".cook, .speech", "#call, #tags > *")
    }
  }
}
