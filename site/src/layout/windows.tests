// The windows and the fonts in which the layout is tested.
//
// The page has to suit any of the browser's fonts from 16 to 24. A test can't choose the font, so
// test/large_font.sh runs those whose titles begin "at any font" again, in a browser that has
// another.
import random
import test_tabs { BrowserTab, css }
import ../reader { open_case, read_to, resize }

// The script rewrites this line.
pub const font_size = 16

// Opens case 1446 at the dates, and checks that the browser has the font that's expected.
pub fn open_at(window: (Int, Int)) -> BrowserTab {
  tab = open_case(1446)
  read_to(tab, :dates_counted)
  resize(tab, window)

  // A table's pictures are sized by its words, so this shows that a caption grows with the font.
  picture = tab.bounding_boxes(css("#scene-bread .specimen svg"))[0]
  expect (picture.width - 1.4 * 0.95 * F64(font_size)).abs() < 0.1
  tab
}

// The least room comes just on either side of where the layout changes. These are for a font of 16.
const turning_points: List<(Int, Int)> = [
  (567, 560), (568, 300), (700, 561), (701, 561), (801, 561),
]

// The smallest in which a large font is promised, a tablet, a laptop, a long strip, the turning
// points for this font, and three that are drawn.
pub fn wide_windows() -> List<(Int, Int)> {
  var rng = random.new(font_size)
  drawn = List.filled_by(3, _ => {
    width = rng.between(640, 2000)
    (width, rng.between(330, width * 3 / 4))
  })

  scaled = turning_points.map(
    ((width, height)) => (
      max((width * font_size).ceil_div(16), 640),
      max((height * font_size).ceil_div(16), 330),
    )
  )
  [(640, 330), (1024, 700), (1280, 800), (1600, 330)] + scaled + drawn
}

// What someone who zooms in may have, at the usual font: the smallest window, a nearly square one,
// a long strip, and some on either side of 568 by 300.
pub fn open_in_each_small_window() -> BrowserTab {
  (width, height) = each(
    (400, 240),
    (401, 400),
    (567, 560),
    (568, 299),
    (1200, 240),
    (568, 300),
    (640, 300),
    (568, 560),
    (1200, 320),
  )
  tab = open_case(7)
  tab.resize(width, height)
  tab
}
