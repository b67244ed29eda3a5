// A tap follows the dish that can be seen under it.
import test_tabs { BrowserTab, css }
import ./reader { is_following, on_table, open_case, read_to }
import ./rules/evening { Evening }
import ./story/script { Scene }

with test_tabs

test "the last date from a plate can be tapped, though it shares a row of its bar" {
  tab = open_case(1446)
  read_to(tab, :dates_counted)
  last_date = css(".home[data-house='1'] .dish:first-child .item")
  expect tab.count(last_date) == 1
  tab.click(last_date)
  expect is_following(tab, Evening(1446).dishes[15])
}

test "a dish can be tapped at the end of its ribbon, though others end close by" {
  set_time_limit(2m)
  tab = open_case(1446)
  for (scene, index) in [
    (Scene.ribbons, 1),
    (:ribbons, 16),
    (:pots, 44),
    (:loose_ends, 40),
    (:loose_ends, 41),
    (:loose_ends, 46),
  ] {
    read_to(tab, scene)
    tab.tap(css(".kite[data-dish='{index}'] .tip"))
    expect is_following(tab, Evening(1446).dishes[index])
    tab.press("escape")
  }
}

// Each of these dishes is clear of the others and of the key, and stands on the end of its own
// ribbon.
fn check_set_apart(tab: BrowserTab, kites: Str) {
  (tips, ribbons) =
    (tab.bounding_boxes(css("{kites} .tip")), tab.bounding_boxes(css("{kites} .ribbon")))
  others = tab.bounding_boxes(css(".tip, figcaption"))
  expect tips.size >= 8
  for i, tip in tips {
    expect others.count(other => other.overlaps(tip)) == 1
    (x, foot) = (reader.middle(tip).0, tip.y + tip.height * 62.0 / 70.0)
    expect (ribbons[i].y - foot).abs() < 3.0
    expect ribbons[i].x - 1.0 < x < ribbons[i].x + ribbons[i].width + 1.0
  }
}

test "where ribbons end together, the dishes stand apart, and a tap on each follows that dish" {
  set_time_limit(5m)
  (seed, width, eye_level) = each((1446, 1280, 400.0), (2718, 390, 624.0))
  tab = open_case(seed)
  tab.resize(width, 800)
  read_to(tab, :ribbons, eye_level: eye_level)
  check_set_apart(tab, ".kite")
  for index, dish in Evening(seed).dishes {
    if dish.food.course != :cooked or dish.declared_by is none { continue }
    tab.tap(css(".kite[data-dish='{index}'] .tip"))
    expect is_following(tab, dish)
    tab.press("escape")
  }

  read_to(tab, :pots, eye_level: eye_level)
  check_set_apart(tab, ".kite:has(.query)")
  read_to(tab, :loose_ends, eye_level: eye_level)
  check_set_apart(tab, ".kite")
}

test "with motion on, the dishes fly all the way to where they stand in a still picture" {
  set_time_limit(2m)
  (still, moving) = (open_case(1446), open_case(1446, is_still: false))
  moving.set_frame_rate(5)
  for tab in [still, moving] { read_to(tab, :ribbons) }
  test_tabs.wait(3s)
  expect moving.bounding_boxes(css(".tip")) == still.bounding_boxes(css(".tip"))
}

// Portions meet at their first and last pieces.
test "in every bar, each portion takes the taps on its own pieces" {
  set_time_limit(5m)
  tab = open_case(each(7, 1446))
  read_to(tab, each(Scene.dates_counted, Scene.bread))
  for house in 0..12 {
    bar = ".home[data-house='{house}']"
    for i, box in tab.bounding_boxes(css("{bar} .dish")) {
      portion = "{bar} .dish:nth-child({i + 1})"
      pieces = tab.bounding_boxes(css("{portion} .item"))
      for piece in [pieces[0], pieces[pieces.size - 1]] {
        (x, y) = reader.middle(piece)
        tab.point_at(css(portion), x - box.x, y - box.y)
        expect tab.count(css("{portion}:hover")) == 1
      }
    }
  }
}

// Case 1119 ends with eight more dishes than there are places for at its busiest doors.
test "every dish on a crowded table can be tapped" {
  set_time_limit(3m)
  tab = open_case(1119)
  read_to(tab, :accounts)
  for index in 0..51 {
    dish = on_table(index)
    tab.hover(css(dish))
    expect tab.count(css("{dish}:hover")) == 1
  }
}
