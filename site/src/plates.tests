// A dish on the table, or in a journey, is drawn by what's left in it.
import test_tabs { BrowserTab, css, wait }
import ./art/food
import ./reader { follow, is_following, on_table, open_case, press_at, read_to, time_shown }
import ./rules/dishes { Dish }
import ./rules/evening { Evening }
import ./rules/fullness { Fullness }

with test_tabs

// The outline of each piece of paper in a dish, including its shadows.
fn outlines(tab: BrowserTab, dish: Str) -> List<Text> {
  List.filled_by(tab.count(css("{dish} path")), i => {
    tab.attribute(css("{dish} path:nth-of-type({i + 1})"), "d") else panic("a path has an outline")
  })
}

fn is_drawn(tab: BrowserTab, selector: Str, dish: Dish, level: Fullness) -> Bool {
  pieces = food.dish(dish.recipe, dish.food, fullness: level).pieces
  outlines(tab, selector)
    == pieces.flat_map(piece => List.filled(if piece.is_raised { 2 } else { 1 }, piece.outline))
}

fn count_on_table(tab: BrowserTab, level: Fullness) -> Int {
  tab.count(css("#tableware [data-fullness={level.name}]"))
}

test "the burek isn't still heaped when one helping is left, or when that has been packed" {
  tab = open_case(1446)
  heaped = outlines(tab, on_table(7))
  read_to(tab, :discrepancy)
  packed = outlines(tab, on_table(7))
  follow(tab, "Nana Emina’s burek")
  last_helping = outlines(tab, "{on_table(7)}.followed")
  expect last_helping.size > 0 and Set.of([heaped, last_helping, packed]).size == 3
  expect is_drawn(tab, ".followed", Evening(1446).dishes[7], :little)
}

test "a basket of twelve loaves empties along its journey, and is full again at its start" {
  set_time_limit(2m)
  tab = open_case(1446)
  follow(tab, "Ibu Ratna’s basket of bread")
  basket = declared_by("Ibu Ratna").2
  for (time, level) in [
    ("19:26", Fullness.full),
    ("19:36", :half),
    ("20:07", :half),
    ("20:16", :little),
    ("20:43", :little),
    ("17:30", :full),
  ] {
    tab.click(css("#journey time", text: time))
    expect is_drawn(tab, ".followed", Evening(1446).dishes[basket], level)
  }
}

// Where a cook's dates, cooking and bread are among the dishes of case 1446.
fn declared_by(cook: Str) -> (Int, Int, Int) {
  house = Evening(1446).households.find_where(household => household.family.cook == cook)
    else panic("she lives on the street")
  (3 * house, 3 * house + 1, 3 * house + 2)
}

test "every dish is full until sunset, when only the dates go down" {
  served = Evening(1446).dishes
  (dates, sambuus, _) = declared_by("Ayeeyo Hodan")
  tab = open_case(1446)
  read_to(tab, :waiting)
  expect tab.has_text(css("#clock"), "18:36") and count_on_table(tab, :full) == 36

  read_to(tab, :sunset)
  expect is_drawn(tab, on_table(dates), served[dates], :half)
  expect is_drawn(tab, on_table(sambuus), served[sambuus], :full)
}

test "in the middle of supper, each dish is drawn by what its own record has left" {
  set_time_limit(3m)
  evening = Evening(each(7, 1446))
  tab = open_case(evening.seed)
  read_to(tab, :supper)
  expect tab.has_text(css("#clock"), "19:40")
  for index, dish in evening.dishes {
    so_far = dish.stops.filter(stop => stop.minute <= 19 * 60 + 40)
    if so_far.is_empty() { continue }
    thirds = (3 * (dish.amount - so_far.sum(stop => stop.eaten))).ceil_div(dish.amount)
    expect is_drawn(tab, on_table(index), dish, Fullness.all[thirds])
  }
}

test "the dishes are all emptied at the moment that the tubs appear, and none is before" {
  set_time_limit(2m)
  tab = open_case(1446, is_still: false)
  tab.set_frame_rate(10)
  read_to(tab, :discrepancy, eye_level: 630.0)
  var times = List<Text>()
  for _ in 0..8 {
    tab.scroll_by(css("#clock"), 0.0, 4.0)
    wait(100ms)
    time = time_shown(tab)
    expect (count_on_table(tab, :empty), tab.count(css(".tubs")))
      == if time < "20:52" { (0, 0) } else { (51, 12) }
    times.push(time)
  }

  expect times.has("20:51") and times.has("20:52")
}

test "an empty dish takes a tap where its food was, and can be followed" {
  set_time_limit(2m)
  served = Evening(1446).dishes
  tab = open_case(1446)
  read_to(tab, :discrepancy)
  var tapped = 0
  for index, box in tab.bounding_boxes(css("#tableware .dish")) {
    if box.x < 430.0 or box.x + box.width > 1280.0 { continue }
    expect is_drawn(tab, on_table(index), served[index], :empty)
    press_at(tab, css(on_table(index)), box.width / 2.0, box.height / 2.0)
    expect is_following(tab, served[index])
    tab.press("escape")
    tapped += 1
  }

  // The rest are out of the picture. tapping.tests tries a whole table of empty dishes.
  expect tapped == 4 and count_on_table(tab, :empty) == 51
}

test "the pots in Exhibit B keep their lids and their mint, though the table is empty" {
  tab = open_case(1446)
  read_to(tab, :pots)
  expect count_on_table(tab, :empty) == 51
  expect tab.count(css(".kite:has(.query) .tip [fill='{food.color(:mint)}']")) == 8
  for index, dish in Evening(1446).dishes {
    if dish.food.course != :cooked { continue }
    expect is_drawn(tab, ".kite[data-dish='{index}'] .tip", dish, :full)
  }
}
