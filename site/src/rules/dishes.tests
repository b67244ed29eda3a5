const here = Place { house: 0, seat: 0 }
const next_door = Place { house: 1, seat: 3 }

fn ten_dates() -> Dish { Dish(:date_plate, :medjool, 10, 0, clock.table_laid, here) }

test "a dish can be passed before sunset, but nobody eats from it until then" {
  var dish = ten_dates()
  expect dish.pass(clock.sunset - 1, next_door, 3) == 0
  expect dish.pass(clock.sunset, here, 3) == 3
  expect (dish.eaten(), dish.left) == (3, 7)
}

test "nobody takes the last date, so it has to be sent home with someone" {
  var dish = ten_dates()
  expect dish.pass(clock.supper, next_door, 50) == 9
  expect dish.pass(clock.supper + 1, here, 1) == 0
  dish.pack(4, 1)
  expect (dish.eaten(), dish.carried_home(), dish.left) == (9, 1, 0)
}
