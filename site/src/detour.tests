// How much scrolling a call or a journey puts up with before it gives way to the report.
import test_tabs { BrowserTab, css, wait }
import ./reader { follow, knock_at, open_case, read_to, register_row }
import ./story/script { Scene }

with test_tabs

fn scroll(tab: BrowserTab, pixels: F64) {
  tab.scroll_by(css("#clock"), 0.0, pixels)
  wait(100ms)
}

// Opens case 1446 at this many pixels past the point where a scene begins.
fn open_near_start(scene: Scene, pixels: F64) -> BrowserTab {
  tab = open_case(1446)
  scroll(tab, tab.bounding_box(css("#scene-{scene.name}")).y - 400.0 + pixels)
  tab
}

test "a journey outlasts a nudge back to where doors don't answer, but then leads to none" {
  set_time_limit(2m)
  tab = open_near_start(:discrepancy, 20.0)
  expect tab.is_visible("Knock at a door")
  follow(tab, "Nana Emina’s burek")
  expect tab.texts(css(".fate button")) == ["1 to No. 12"]
  if each(false, true) {
    tab.click(css(".fate button"))
    expect reader.numbers(tab, "#call h2") == [12]
    return
  }

  scroll(tab, -40.0)
  expect tab.count(css("#journey")) == 1 and tab.count(css(".fate button")) == 0
  expect not tab.is_visible("Knock at a door")
  scroll(tab, -200.0)
  expect tab.count(css("#journey")) == 0
}

test "a journey that's nudged across the reveal tells only what's known on that side of it" {
  set_time_limit(2m)
  tab = open_near_start(:loose_ends, -20.0)
  follow(tab, register_row(40))
  for (pixels, is_known) in [(40.0, true), (-40.0, false)] {
    scroll(tab, pixels)
    expect tab.has_text(css("#journey"), "from Lalla Zohra’s window") == is_known
    expect tab.count(css("#journey")) == 1 and (tab.count(css(".way-out")) == 1) == is_known
  }
}

test "scrolling is counted afresh from each call or journey" {
  set_time_limit(2m)
  tab = open_case(1446)
  read_to(tab, :bread)
  knock_at(tab, 5)
  scroll(tab, 100.0)
  expect tab.count(css("#call")) == 1

  tab.click(css(".parcels li:first-child button"))
  scroll(tab, 100.0)
  expect tab.count(css("#journey")) == 1
  scroll(tab, 100.0)
  expect tab.count(css("aside")) == 0
    and tab.texts(css("figcaption b")) == ["Exhibit C: every loaf"]
}
