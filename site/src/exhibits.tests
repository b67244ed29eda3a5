import test_tabs { css, wait }
import ./reader { each_case, house_behind, is_following, numbers, open_case, read_to }
import ./rules/clock { time_text }
import ./rules/evening { Evening }
import ./rules/menu { Course, Food }
import ./story/script { Scene }

with test_tabs

// These go back to the dishes, so that they share no sums with the page.
fn packed(evening: Evening, food: Food, house: Int) -> Int {
  parcels = evening.dishes.filter(dish => dish.food == food).flat_map(dish => dish.parcels)
  parcels.filter(parcel => parcel.house == house).sum(parcel => parcel.amount)
}

fn tally_line(evening: Evening, food: Food) -> List<Int> {
  makers = evening.households.filter(household => household.family.food(food.course) == food)
  stops = evening.dishes.filter(dish => dish.food == food).flat_map(dish => dish.stops)
  [
    makers.sum(household => household.brings.of_course(food.course)),
    stops.sum(stop => stop.eaten),
    evening.households.sum(household => packed(evening, food, household.house)),
  ]
}

test "each bar stands over its own house, and has one piece for each date or loaf" {
  set_time_limit(3m)
  seed = each_case()
  (scene, course) = each((Scene.dates_counted, Course.dates), (Scene.bread, Course.bread))
  evening = Evening(seed)
  tab = open_case(seed)
  read_to(tab, scene)

  for house, household in evening.households {
    (declared, home) = (".declared[data-house='{house}']", ".home[data-house='{house}']")
    brought = household.brings.of_course(course)
    expect numbers(tab, "{declared} text") == [brought]
    expect tab.count(css("{declared} [data-food={household.family.food(course).name}] .item"))
      == brought
    expect numbers(tab, "{home} text") == [course.foods().sum(food => packed(evening, food, house))]
    for food in course.foods() {
      expect tab.count(css("{home} [data-food={food.name}] .item")) == packed(evening, food, house)
    }

    (left, right) = (tab.bounding_box(css(declared)), tab.bounding_box(css(home)))
    expect house_behind(tab, left) == house and house_behind(tab, right) == house
    expect left.x < right.x and left.height <= right.height
  }

  expect numbers(tab, "#scene-{scene.name} tbody tr > *")
    == course.foods().flat_map(food => tally_line(evening, food))
}

test "the dates that went home come second, and tapping a stack follows its plate" {
  tab = open_case(7)
  read_to(tab, :dates_declared)
  expect tab.count(css(".bar.declared")) == 12 and tab.count(css(".bar.home")) == 0

  tab.click(css(".declared[data-house='4'] .dish"))
  expect tab.texts(css("#journey h2"))
    == ["{Evening(7).households[4].family.cook}’s plate of dates"]
}

test "tapping part of a bar that went home follows the dish that it was packed from" {
  set_time_limit(2m)
  evening = Evening(1446)
  house = 5
  plates = evening.dishes.filter(
    dish => dish.food.course == :dates and dish.parcels.any(parcel => parcel.house == house)
  )
  tab = open_case(1446)
  read_to(tab, :dates_counted)
  expect plates.size > 1 and tab.count(css(".home[data-house='{house}'] .dish")) == plates.size

  for i, plate in plates {
    tab.click(css(".home[data-house='{house}'] .dish:nth-child({i + 1}) .item:first-of-type"))
    expect is_following(tab, plate)
    tab.press("escape")
  }
}

test "a ribbon has a knot above each house that the dish reached, at the time that it did" {
  set_time_limit(3m)
  seed = each_case()
  tab = open_case(seed)
  read_to(tab, :ribbons)
  expect tab.count(css(".kite")) == 12
  expect numbers(tab, "#scene-ribbons b") == [12, tab.count(css(".knot")) - 12]

  read_to(tab, :pots)
  expect tab.count(css(".kite")) == 20 and tab.count(css(".query")) == 8
  expect tab.texts(css(".hour")) == ["19:00", "19:30", "20:00", "20:30"]
  (rules, houses) = (tab.bounding_boxes(css(".rule")), tab.bounding_boxes(css(".house")))
  for index, dish in Evening(seed).dishes {
    if dish.food.course != :cooked { continue }
    knots = tab.bounding_boxes(css(".kite[data-dish='{index}'] .knot"))
    expect knots.size == dish.stops.size
    for i, stop in dish.stops {
      (x, y) = reader.middle(knots[i])
      (seven, eight) = (reader.middle(rules[0]).1, reader.middle(rules[2]).1)
      expect (60.0 * (y - seven) / (eight - seven)).round() == F64(max(stop.minute - 19 * 60, 0))
      expect 0.0 < x - houses[stop.place.house].x < houses[stop.place.house].width
    }
  }
}

test "an unrecorded pot's journey doesn't give away the cook" {
  evening = Evening(7)
  pot = evening.dishes.find_last_where(dish => dish.recipe == :pot) else panic("there are pots")
  tab = open_case(7)
  read_to(tab, :pots)
  tab.click(css(".kite[data-dish='{pot}'] .tip"))
  expect tab.texts(css("#journey h2")) == ["An unrecorded pot"]
  expect not tab.has_text(css("#journey"), evening.culprit.family.cook)
}

// What was declared, what came through the window, what was eaten and what went home.
fn course_line(evening: Evening, course: Course) -> List<Int> {
  lines = course.foods().map(food => tally_line(evening, food))
  secret = evening.dishes.filter(dish => dish.food.course == course and dish.declared_by is none)
  [
    lines.sum(line => line[0]),
    secret.sum(dish => dish.amount),
    lines.sum(line => line[1]),
    lines.sum(line => line[2]),
  ]
}

test "the scales hang crooked until the window is counted, and then balance exactly" {
  set_time_limit(3m)
  seed = each_case()
  tab = open_case(seed, is_still: false)
  tab.set_frame_rate(10)
  read_to(tab, :accounts)
  wait(200ms)
  at_first = tab.bounding_boxes(css(".pan"))
  expect at_first[0].y < at_first[1].y - 20.0

  wait(4s)
  for course in Course.all {
    line = course_line(Evening(seed), course)
    total = line[0] + line[1]
    scales = ".balance[data-course={course.name}]"
    expect numbers(tab, "{scales} text") == [line[0], line[1], total, line[2], line[3], total]

    pans = tab.bounding_boxes(css("{scales} .pan"))
    expect pans[0].y == pans[1].y
    weights = tab.bounding_boxes(css("{scales} rect"))
    for i, weight in weights {
      expect (weight.height / weights[0].height - F64(line[i]) / F64(line[0])).abs() < 0.001
    }
  }
}

test "the captions quote the evening's own totals" {
  set_time_limit(3m)
  seed = each_case()
  lines = Course.all.map(course => course_line(Evening(seed), course))
  tab = open_case(seed)
  expect numbers(tab, "#scene-declarations b") == lines.map(line => line[0])
  expect numbers(tab, ":is(#scene-waiting, #scene-sunset) b") == [0, 300]
  expect numbers(tab, "#scene-dates_declared b") == [lines[0][0], lines[0][2]]
  expect numbers(tab, "#scene-pots tbody tr > *")
    == tally_line(Evening(seed), :mint) + tally_line(Evening(seed), :chilli)
  expect numbers(tab, "#scene-bread b") == [lines[2][1]]
  expect numbers(tab, "#scene-finding b") == [4, 8, 3, lines[0][1], lines[1][1], lines[2][1]]
  expect numbers(tab, "#scene-accounts li") == lines.flat_map(line => line)
  expect tab.texts(css(".remainder b")) == ["0 dates, 0 helpings and 0 loaves"]
}

test "every bar's height is on the same scale" {
  set_time_limit(3m)
  seed = each_case()
  (scene, across) = each((Scene.dates_counted, 2), (Scene.bread, 1))
  tab = open_case(seed)
  read_to(tab, scene)
  rows = numbers(tab, ".bar text").map(total => F64(total.ceil_div(across)))
  tops = tab.bounding_boxes(css(".bar > g:last-of-type"))
  base = tab.bounding_boxes(css(".bar > path"))[0].y
  tallest = rows.find(rows.max() else 0.0) else panic("there are bars")
  row_height = (base - tops[tallest].y) / rows[tallest]
  expect tops.all(top => top.y > 0.0 and not top.overlaps(tab.bounding_box(css("figcaption"))))
  expect tops.map(top => ((base - top.y) / row_height).round()) == rows
}

test "the caption gives the times of the first and the last pot" {
  set_time_limit(3m)
  seed = each_case()
  arrivals = Evening(seed).dishes
    .filter(dish => dish.recipe == :pot)
    .map(pot => pot.stops[0].minute)
    .sorted()
  expected = "Between {time_text(arrivals[0])} and {time_text(arrivals[7])}, 8 pots"
  expect open_case(seed).has_text(css("#scene-pots"), expected)
}
