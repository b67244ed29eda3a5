// The page has to suit any of the browser's fonts from 16 to 24. A test can't choose the font, so
// test/large_font.sh runs these again in a browser that has another.
import random
import test_tabs { BoundingBox, BrowserTab, css }
import ./reader { follow, knock_at, numbers, open_case, read_to, resize }
import ./sight { is_in_the_clear, is_within, scroll_until, shows_whole_chart }
import ./story/script { Scene }

with test_tabs

// The script rewrites this line.
const font_size = 16

fn open_at(window: (Int, Int)) -> BrowserTab {
  tab = open_case(1446)
  read_to(tab, :dates_counted)
  resize(tab, window)

  // A table's pictures are sized by its words, so this shows that a caption grows with the font.
  picture = tab.bounding_boxes(css("#scene-bread .specimen svg"))[0]
  expect (picture.width - 1.4 * 0.95 * F64(font_size)).abs() < 0.1
  tab
}

fn encloses(outer: BoundingBox, inner: BoundingBox) -> Bool {
  is_within(BoundingBox { ..inner, x: inner.x - outer.x, y: inner.y - outer.y }, outer)
}

test "in brief: at 640 by 330, the twelve kitchens can be seen, and each choice read and pressed" {
  set_time_limit(2m)
  tab = open_at((640, 330))
  expect scroll_until(tab, :invitation, () => shows_whole_chart(tab))
  expect tab.count(css(".tag")) == 12 and tab.count(css(".choices button")) == 8
  expect not tab.overflows_horizontally(css(".choices button"))
  for number in 1..=8 {
    choice = ".choices button:nth-child({number})"
    tab.scroll_by(css("#clock"), 0.0, tab.bounding_box(css(choice)).y - 165.0)
    expect is_in_the_clear(tab, choice, "#tags")
    tab.click(css(choice))
    expect tab.attribute(css(choice), "aria-pressed") == "true"
  }
}

test "in brief: all the dates' figures can be read, and No. 11's card keeps its four buttons" {
  set_time_limit(2m)
  tab = open_at(each((640, 330), (1024, 700), (1280, 800)))
  expect scroll_until(tab, :dates_counted, () => shows_whole_chart(tab))
  expect tab.count(css(".bar text")) == 24 and numbers(tab, ".home[data-house='8'] text") == [111]

  knock_at(tab, 11)
  (card, buttons) = (tab.bounding_box(css("#call")), tab.bounding_boxes(css(".ways-on > button")))
  expect buttons.size == 4 and buttons.all(button => encloses(card, button))
}

// The least room comes just on either side of where the layout changes. These are for a font of 16.
const turning_points: List<(Int, Int)> = [
  (567, 560), (568, 300), (700, 561), (701, 561), (801, 561),
]

// The ticket's three, a long strip, the turning points for this font, and three that are drawn.
fn wide_windows() -> List<(Int, Int)> {
  var rng = random.new(font_size)
  drawn = List.filled_by(3, _ => {
    width = rng.between(640, 2000)
    (width, rng.between(330, width * 3 / 4))
  })

  scaled = turning_points.map(
    ((width, height)) => (
      max((width * font_size).ceil_div(16), 640),
      max((height * font_size).ceil_div(16), 330),
    )
  )
  [(640, 330), (1024, 700), (1280, 800), (1600, 330)] + scaled + drawn
}

test "in any wide window, each chart can be seen whole, clear of its heading, its key and the clock" {
  set_time_limit(5m)
  scene = each(
    Scene.dates_declared, :dates_counted, :ribbons, :pots, :bread, :invitation, :elimination,
    :loose_ends, :accounts,
  )
  tab = open_case(1446)
  for window in wide_windows() {
    resize(tab, window)
    expect scroll_until(tab, scene, () => shows_whole_chart(tab))
  }
}

test "in any wide window, each caption holds all that's in it, and can be scrolled clear of the clock" {
  set_time_limit(2m)
  tab = open_case(1446)
  for window in wide_windows() {
    resize(tab, window)
    tab.press("home")
    expect not tab.overflows_horizontally(css("html, .caption, .caption :is(div, p, button)"))
    tags = tab.bounding_boxes(css("#tags > *"))
    expect tab.bounding_boxes(css(".caption")).all(box => tags.all(tag => not tag.overlaps(box)))
  }
}

test "in any wide window, a card keeps its buttons and four lines of its list, clear of the clock" {
  set_time_limit(5m)
  tab = open_at((1280, 800))
  knock_at(tab, 11)
  if each(false, true) {
    follow(tab, "Ayeeyo Hodan’s basket of bread")
    tab.click(css("#stop-0 button"))
  }

  for window in wide_windows() {
    resize(tab, window)
    (card, parts) = (tab.bounding_box(css("aside")), "aside > *, aside > :last-child > button")
    expect tab.bounding_boxes(css(parts)).all(part => encloses(card, part))
    expect is_in_the_clear(tab, parts, "#tags > *")
    expect is_in_the_clear(tab, ".cook, .speech, .followed", "aside, #tags > *")
    expect not tab.overflows_horizontally(css("aside, aside :is(div, button), #tags > *"))
    expect tab.bounding_box(css("#call-notes, .custody")).height >= 4.8 * F64(font_size)
  }
}
