// A call's card, or a journey's, keeps its buttons, and leaves the clock and its subject in sight.
import test_tabs { BoundingBox, css }
import ../reader { follow, knock_at, on_table, open_case, read_to, register_row, resize }
import ../sight { encloses, is_in_the_clear, is_within }
import ./windows { font_size, open_at, open_in_each_small_window, wide_windows }

with test_tabs

test "in any small, wide window, a journey shows its dish, its stop and its buttons" {
  set_time_limit(2m)
  tab = open_in_each_small_window()
  follow(tab, "Ayeeyo Hodan’s basket of bread")
  expect is_in_the_clear(tab, ".followed", "#journey, #tags")
  expect is_in_the_clear(tab, "#journey > *", "#tags")
  expect is_in_the_clear(tab, "[aria-current]", "#journey :is(h2, .row)")
}

test "on a phone that's on its side, the clock doesn't cover a journey's title" {
  tab = open_case(7)
  tab.resize(667, 320)
  tab.click(css(on_table(1)))
  tab.click(css("#stop-0 button"))
  expect not tab.bounding_box(css("#clock")).overlaps(tab.bounding_box(css("#journey h2")))
}

// The clock is at its longest in a journey that has gone back to before sunset.
test "in any window, the clock and its two buttons keep clear of each other, the card and the cook" {
  set_time_limit(5m)
  is_calling = each(true, false)
  tab = open_case(2718)
  read_to(tab, :pots)
  knock_at(tab, 12)
  if not is_calling {
    follow(tab, register_row(1))
    tab.click(css("#stop-0 button"))
  }

  for (width, height) in [
    (320, 568), (390, 800), (400, 240), (401, 400), (567, 560), (1200, 240), (568, 300), (568, 560),
    (810, 600), (1280, 800),
  ] {
    resize(tab, (width, height))
    window = BoundingBox { x: 0.0, y: 0.0, width: F64(width), height: F64(height) }
    parts = tab.bounding_boxes(css("#tags > *, aside > *"))
    expect tab.count(css("#tags > *")) == 3 and not tab.overflows_horizontally(css("#tags > *"))
    expect parts.all(
      part => is_within(part, window) and parts.count(box => box.overlaps(part)) == 1
    )
    if is_calling {
      expect is_in_the_clear(tab, ".cook, .speech", "#call, #tags > *")
    }
  }
}

test "at any font, in any wide window, a card keeps its buttons and four lines, clear of the clock" {
  set_time_limit(5m)
  tab = open_at((1280, 800))
  knock_at(tab, 11)
  if each(false, true) {
    follow(tab, "Ayeeyo Hodan’s basket of bread")
    tab.click(css("#stop-0 button"))
  }

  for window in wide_windows() {
    resize(tab, window)
    (card, parts) = (tab.bounding_box(css("aside")), "aside > *, aside > :last-child > button")
    expect tab.bounding_boxes(css(parts)).all(part => encloses(card, part))
    expect is_in_the_clear(tab, parts, "#tags > *")
    expect is_in_the_clear(tab, ".cook, .speech, .followed", "aside, #tags > *")
    expect not tab.overflows_horizontally(css("aside, aside :is(div, button), #tags > *"))
    expect tab.bounding_box(css("#call-notes, .custody")).height >= 4.8 * F64(font_size)
  }
}
