import test_tabs { css, open_tab, role, wait }
import ./reader { each_case, open_case, read_to }
import ./rules/evening { Evening }
import ./rules/menu { Course }

with test_tabs

test "the street has twelve doors, and all three hundred neighbours are drawn" {
  tab = open_case(each(1, 9999))
  expect tab.texts(css(".door-number")) == List.filled_by(12, i => "{i + 1}")
  expect tab.count(css(".neighbour")) == 300
}

test "scrolling walks along the street as the sun sinks, and nobody eats until it has set" {
  tab = open_case(7, is_still: false)
  expect tab.texts(css("#clock")) == ["17:30 · sunset in 72 min · 0 eaten"]
  (sun, sign) = (tab.bounding_box(css("#sun")), tab.bounding_box(css(".street-sign")))

  read_to(tab, :waiting)
  expect tab.texts(css("#clock")) == ["18:36 · sunset in 6 min · 0 eaten"]
  expect tab.bounding_box(css("#sun")).y > sun.y + 100.0
  expect tab.bounding_box(css(".street-sign")).x < sign.x - 2000.0
  expect tab.count(css("#stage.lit")) == 0

  read_to(tab, :sunset)
  expect tab.texts(css("#clock")) == ["18:42 · 300 eaten"]
  expect tab.count(css("#stage.lit")) == 1

  read_to(tab, :terms)
  expect tab.texts(css("#clock")) == ["17:50 · sunset in 52 min · 0 eaten"]
}

test "the discrepancy sets what was brought against what was packed" {
  set_time_limit(3m)
  seed = each_case()
  evening = Evening(seed)
  expected: List<Text> = Course.all.map(course => {
    came = evening.households.sum(household => household.brings.of_course(course))
    parcels =
      evening.dishes.filter(dish => dish.food.course == course).flat_map(dish => dish.parcels)
    "{came} {course.many} came. {parcels.sum(parcel => parcel.amount)} went home."
  })

  expect open_case(seed).texts(css("#scene-discrepancy li")) == expected
}

test "an address with no such case says so, and opens the usual one" {
  tab = open_tab("/?seed={each("0", "10000", "soup")}")
  expect tab.has_text(role(:alert), "There is no such case.")
  expect tab.has_text(css("#scene-title .kicker"), "1446")
}

test "the table starts with the 36 declared dishes, and ends with 15 more" {
  tab = open_case(7)
  expect tab.count(css("#tableware .dish")) == 36
  read_to(tab, :discrepancy)
  expect tab.count(css("#tableware .dish")) == 51
}

test "the next case starts from the top, with another cook and no answer given" {
  tab = open_case(7)
  read_to(tab, :invitation)
  tab.click(css(".choices button:first-child"))
  tab.click("Consult the Inquiry’s notes")
  first_cook = tab.texts(css("#scene-finding h2"))

  read_to(tab, :recommendations)
  tab.click("Open the case")
  wait(100ms)
  expect tab.address() == "/?seed=8" and tab.has_text(css("#clock"), "17:30")
  expect tab.has_text(css("#scene-finding h2"), Evening(8).culprit.family.cook)
  expect tab.count(css("[aria-pressed=true]")) == 0 and tab.count(css("details[open]")) == 0
  expect tab.value("Case number") == "9"

  tab.back()
  expect tab.texts(css("#scene-finding h2")) == first_cook
}

test "a case can be opened by its number, if there is one" {
  tab = open_case(9999)
  read_to(tab, :recommendations)
  expect tab.value("Case number") == "1"
  for mistake in ["", "0", "10000", "soup"] {
    tab.type("Case number", mistake)
    tab.press("enter")
    expect tab.address() == "/?seed=9999"
  }

  tab.type("Case number", "42")
  tab.press("enter")
  expect tab.address() == "/?seed=42"
}

test "nothing breaks under random use" {
  set_time_limit(3m)
  open_case(7).run_random_steps(40)
}
