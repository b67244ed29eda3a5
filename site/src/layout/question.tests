// However little room there is, the reader must be able to see the clues and name the cook.
import test_tabs { css }
import ../reader { numbers, open_case }
import ../sight { is_in_the_clear, scroll_until, shows_whole_chart }
import ./windows { open_at }

with test_tabs

test "at 300%, the reader can read the title, see the dates and the kitchens, and name the cook" {
  set_time_limit(2m)
  (width, height) = each((426, 266), (400, 240))
  tab = open_case(1446, is_still: each(true, false))
  tab.resize(width, height)
  expect is_in_the_clear(tab, "#scene-title :is(.kicker, h1)", "#tags > *")

  expect scroll_until(tab, :dates_declared, () => shows_whole_chart(tab))
  figures = numbers(tab, ".bar text")
  expect (figures.size, figures[0], figures[11]) == (12, 44, 62)

  expect scroll_until(tab, :invitation, () => shows_whole_chart(tab))
  expect tab.count(css(".tag [data-food]")) == 36

  // The choices leave only some 70 pixels to spare, which is less than a tenth of their scene.
  expect scroll_until(tab, :invitation, () => is_in_the_clear(tab, ".choices", "#tags"), steps: 20)
  tab.click("Lalla Zohra, No.\u{a0}8")
  expect tab.is_visible("You have named Lalla Zohra. Read on.")
  expect tab.count(css("#tableware .stamp")) == 4
}

test "at any font, in brief: at 640 by 330, the twelve kitchens show, and each choice can be pressed" {
  set_time_limit(2m)
  tab = open_at((640, 330))
  expect scroll_until(tab, :invitation, () => shows_whole_chart(tab))
  expect tab.count(css(".tag")) == 12 and tab.count(css(".choices button")) == 8
  expect not tab.overflows_horizontally(css(".choices button"))
  for number in 1..=8 {
    choice = ".choices button:nth-child({number})"
    tab.scroll_by(css("#clock"), 0.0, tab.bounding_box(css(choice)).y - 165.0)
    expect is_in_the_clear(tab, choice, "#tags")
    tab.click(css(choice))
    expect tab.attribute(css(choice), "aria-pressed") == "true"
  }
}
