import test_tabs { BrowserTab, becomes_true, css, wait }
import ./reader {
  each_case, follow, is_following, on_table, open_case, read_to, register_row, time_shown,
}
import ./rules/clock { time_text }
import ./rules/evening { Evening }
import ./sight { shows }

with test_tabs

// The first three dishes are No. 1's, which are in the opening picture.
test "tapping a dish lists each of its stops, and accounts for all of it" {
  index = each(0, 1, 2)
  dish = Evening(7).dishes[index]
  tab = open_case(7)
  tab.click(css(on_table(index)))

  expect tab.has_text(css("#journey h2"), Evening(7).households[0].family.cook)
  expect reader.numbers(tab, "#journey .origin") == [dish.amount, 1]
  expect is_following(tab, dish)
  expect reader.numbers(tab, "#journey li b") == dish.stops.map(stop => stop.place.house + 1)

  eaten = reader.numbers(tab, "#journey li span").sum()
  expect eaten + dish.parcels.sum(parcel => parcel.amount) == dish.amount
  var fate: List<Int> = [eaten]
  for parcel in dish.parcels { fate.extend([parcel.amount, parcel.house + 1]) }
  expect reader.numbers(tab, "#journey .fate") == fate
}

test "choosing a stop shows the dish at that time, in front of that house" {
  stop = Evening(7).dishes[1].stops[3]
  tab = open_case(7)
  tab.click(css(on_table(1)))
  tab.click(css("#stop-3 button"))

  expect time_shown(tab) == time_text(stop.minute)
  expect tab.attribute(css("#stop-3 button"), "aria-current") == "step"
  expect reader.house_behind(tab, tab.bounding_box(css(on_table(1)))) == stop.place.house
}

test "the register, each stop of a journey and the clock all give what had been eaten" {
  set_time_limit(3m)
  evening = Evening(each_case())
  servings = evening.dishes.flat_map(dish => dish.stops)
  tab = open_case(evening.seed)
  tab.click("Follow a dish")
  expect reader.numbers(tab, ".register tbody tr > :nth-child(n+4)")
    == evening.dishes.flat_map(dish => [
      dish.amount,
      dish.stops.sum(stop => stop.eaten),
      dish.parcels.sum(parcel => parcel.amount),
    ])

  tab.click(register_row(1))
  for index, stop in evening.dishes[0].stops {
    tab.click(css("#stop-{index} button"))
    so_far = servings.filter(serving => serving.minute <= stop.minute)
    expect reader.numbers(tab, "#clock").last() == so_far.sum(serving => serving.eaten)
    expect reader.numbers(tab, "#stop-{index} span").sum() == stop.eaten
  }
}

test "a journey plays by itself, can be paused, and starts again once it's over" {
  set_time_limit(2m)
  tab = open_case(7, is_still: false)
  tab.set_frame_rate(10)
  tab.click(css(on_table(1)))
  wait(4s)
  tab.click("Pause")
  paused_at = time_shown(tab)
  wait(2s)
  expect paused_at > "19:00" and time_shown(tab) == paused_at

  tab.click("Play")
  expect becomes_true(40s, () => tab.is_visible("Play"))
  expect time_shown(tab) == time_text(Evening(7).dishes[1].last_stop().minute)
  tab.click("Play")
  expect time_shown(tab) < "18:00"
}

test "the button, Escape and scrolling each bring the report back" {
  tab = open_case(7)
  tab.click(css(on_table(0)))
  expect tab.count(css("#journey")) == 1 and not tab.is_visible(css("h1"))

  match each(0, 1, 2) {
    0 => tab.click("Back to the report")
    1 => tab.press("escape")
    else => read_to(tab, :terms)
  }

  expect tab.count(css("#journey")) == 0 and tab.is_visible(css("h1"))
  expect tab.has_text(css("#clock"), "· 0 eaten")
}

test "any dish can be followed from the register, by keyboard" {
  tab = open_case(7)
  tab.press_in("Follow a dish", "enter")
  expect tab.count(css(".register tbody button")) == 51
  expect reader.numbers(tab, ".register tbody tr > :nth-child(n+4)")
    == Evening(7).dishes.flat_map(dish => [dish.amount, dish.eaten(), dish.carried_home()])

  expect tab.texts(css(".register tbody tr > :nth-child(3)"))
    == Evening(7).dishes.map(dish => time_text(dish.stops[0].minute))

  tab.press_in("Alhaja Bisi’s jollof rice", "enter")
  expect tab.count(css(".register")) == 0 and tab.is_focused(css("#journey"))
  expect tab.texts(css("#journey h2")) == ["Alhaja Bisi’s jollof rice"]

  tab.click("Follow a dish")
  tab.click("Close")
  expect tab.texts(css("#journey h2")) == ["Alhaja Bisi’s jollof rice"]
}

// What the open journey's dish came with, its first stop's time and door, and what became of it.
fn outline(tab: BrowserTab) -> List<Text> { tab.texts(css(".origin, #stop-0 :is(time, b), .fate")) }

test "the pots on her sill lead to the journeys of the first pot and the last" {
  set_time_limit(2m)
  (left, right) = (".dish:has(.steam):has(+ .dish)", ".dish:has(.steam) + .dish")
  tab = open_case(1446)
  read_to(tab, :finding)
  expect tab.bounding_box(css(left)).x < tab.bounding_box(css(right)).x
  tab.click(css(left))
  expect outline(tab) == [
    "100 helpings (Mint), from Lalla Zohra’s window.",
    "19:05",
    "No. 2",
    "99 eaten. Nobody would take the last one. Sent home: 1 to No. 12.",
  ]

  tab.press("escape")
  tab.click(css(right))
  expect outline(tab) == [
    "109 helpings (Mint), from Lalla Zohra’s window.",
    "20:05",
    "No. 1",
    "5 eaten. Sent home: 40 to No. 10 and 64 to No. 11.",
  ]
}

test "once the register has been sorted, a row still leads to its own dish" {
  set_time_limit(2m)
  tab = open_case(1446)
  read_to(tab, :bread)
  tab.click("Follow a dish")
  for _ in 0..2 { tab.click("Held") }
  expect tab.texts(
    css(".register tbody tr:nth-child(-n+2) > :is(:nth-child(1), :nth-child(3), :nth-child(4))")
  )
    == [
      "An unrecorded plate of dates", "19:11", "207",
      "An unrecorded plate of dates", "19:35", "203",
    ]

  tab.click(register_row(1))
  expect tab.texts(css(".origin, .fate")) == [
    "207 dates (Sukkari), handed in by a child who did not stay.",
    "9 eaten. Sent home: 85 to No. 3, 53 to No. 2 and 60 to No. 4.",
  ]
}

test "a journey that's swapped for another and cut short keeps the reader's place" {
  set_time_limit(2m)
  tab = open_case(7, is_still: false)
  tab.set_frame_rate(10)
  read_to(tab, :bread)
  wait(2s)
  (caption, houses) = (tab.bounding_box(css("#scene-bread")), tab.bounding_boxes(css(".house")))

  tab.click(css(".declared[data-house='4'] .dish"))
  wait(4s)
  follow(tab, "Alhaja Bisi’s jollof rice")
  expect time_shown(tab) < "18:00" and tab.count(css("#exhibit")) == 0

  tab.click("Back to the report")
  wait(2s)
  expect time_shown(tab) == "21:00" and tab.count(css("#exhibit")) == 1
  expect tab.bounding_box(css("#scene-bread")) == caption
  expect tab.bounding_boxes(css(".house")) == houses
}

test "going back to another evening ends a journey that's playing" {
  tab = open_case(7, is_still: false)
  tab.click("Open the case")
  wait(100ms)
  tab.click(css(on_table(0)))
  expect tab.is_visible("Pause")
  tab.back()
  wait(100ms)
  expect tab.count(css("#journey")) == 0
}

test "with less motion, a journey's last stop is in sight in a short window" {
  tab = open_case(1446)
  tab.resize(800, 380)
  follow(tab, "Nana Emina’s burek")
  expect tab.texts(css("[aria-current] :is(time, b)")) == ["20:45", "No. 12"]
  expect time_shown(tab) == "20:45" and shows(tab, ".custody", "[aria-current]")
}

test "the pictured stop is in sight whenever a journey opens, even the one that's already open" {
  set_time_limit(3m)
  (width, height) = each((800, 380), (568, 300), (390, 700))
  tab = open_case(7, is_still: each(true, false))
  tab.resize(width, height)
  for row in [2, 40, 40] {
    follow(tab, register_row(row))
    expect shows(tab, ".custody", "[aria-current]")

    away = if tab.count(css("#stop-0 [aria-current]")) == 1 { 900.0 } else { -900.0 }
    tab.scroll_by(css(".custody"), 0.0, away)
    expect not shows(tab, ".custody", "[aria-current]")
  }
}
