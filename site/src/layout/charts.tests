// Each chart can be seen whole, with its heading and its key.
import test_tabs { BrowserTab, css }
import ../reader { knock_at, numbers, on_table, open_case, read_to, resize }
import ../sight { encloses, scroll_until, shows_whole_chart }
import ../story/script { Scene }
import ./windows { open_at, open_in_each_small_window, wide_windows }

with test_tabs

const charted: List<Scene> = [
  :dates_declared, :dates_counted, :ribbons, :pots, :bread, :invitation, :elimination, :loose_ends,
  :accounts,
]

fn check_whole_chart(tab: BrowserTab, scene: Scene) {
  expect scroll_until(tab, scene, () => shows_whole_chart(tab))
  expect numbers(tab, ".house-label .figure") == List.filled_by(12, i => i + 1)
  if scene == :invitation {
    expect tab.bounding_boxes(css(".tag [data-food=flatbread]")).all(loaf => loaf.width >= 9.0)
  }
}

test "in any small, wide window, each chart can be seen whole" {
  set_time_limit(5m)
  tab = open_in_each_small_window()
  for scene in charted { check_whole_chart(tab, scene) }
}

test "at any font, in any wide window, each chart can be seen whole" {
  set_time_limit(5m)
  scene = charted[each(0..charted.size)]
  tab = open_case(1446)
  for window in wide_windows() {
    resize(tab, window)
    check_whole_chart(tab, scene)
  }
}

test "at any font, in brief: the dates' figures can be read, and No. 11's card keeps its buttons" {
  set_time_limit(2m)
  tab = open_at(each((640, 330), (1024, 700), (1280, 800)))
  expect scroll_until(tab, :dates_counted, () => shows_whole_chart(tab))
  expect tab.count(css(".bar text")) == 24 and numbers(tab, ".home[data-house='8'] text") == [111]

  knock_at(tab, 11)
  (card, buttons) = (tab.bounding_box(css("#call")), tab.bounding_boxes(css(".ways-on > button")))
  expect buttons.size == 4 and buttons.all(button => encloses(card, button))
}

test "on a phone, every chart fits above its caption, and a dish can be tapped" {
  set_time_limit(3m)
  tab = test_tabs.open_blank_tab()
  tab.add_touch_screen()
  tab.set_reduced_motion(true)
  tab.resize(360, 700)
  tab.visit("/?seed=7")
  tab.tap(css(on_table(1)))
  tab.tap("Back to the report")

  stage = tab.bounding_box(css("#stage"))
  for scene in [Scene.dates_counted, :pots, :bread, :invitation, :loose_ends, :accounts] {
    read_to(tab, scene, eye_level: (stage.height + 700.0) / 2.0)
    chart = tab.bounding_box(css("#exhibit > svg > g"))
    expect chart.x >= 0.0 and chart.x + chart.width <= 360.0
    expect chart.y + chart.height <= stage.height
    expect not chart.overlaps(tab.bounding_box(css("figcaption")))
    expect not tab.overflows_horizontally(css("html"))
  }
}
