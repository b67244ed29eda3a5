import ./places { Place }

// No. 1 declares ten Medjool dates, and twenty Sukkari turn up from nowhere.
fn two_plates() -> List<Dish> {
  (first, second) = (Place { house: 0, seat: 0 }, Place { house: 1, seat: 0 })
  var declared = Dish(:date_plate, :medjool, 10, 0, clock.table_laid, first)
  _ = declared.pass(clock.sunset, first, 3)
  _ = declared.pass(clock.supper, second, 2)
  declared.pack(1, 5)

  var unrecorded = Dish(:date_plate, :sukkari, 20, none, clock.supper, second)
  _ = unrecorded.pass(clock.supper + 5, first, 1)
  unrecorded.pack(0, 12)
  unrecorded.pack(1, 7)
  [declared, unrecorded]
}

expect food_account(two_plates(), :medjool) == Account { declared: 10, eaten: 5, carried_home: 5 }
expect food_account(two_plates(), :sukkari).surplus() == 20
expect course_account(two_plates(), :bread) == Account {}

expect course_account(two_plates(), :dates)
  == Account { declared: 10, unrecorded: 20, eaten: 6, carried_home: 24 }

expect house_account(two_plates(), 0, :dates)
  == Account { declared: 10, eaten: 4, carried_home: 12 }

expect house_account(two_plates(), 1, :dates) == Account { eaten: 2, carried_home: 12 }

expect eaten_by(two_plates(), clock.sunset - 1) == 0
expect eaten_by(two_plates(), clock.supper) == 5

expect declared_by(two_plates(), 1, :dates).is_empty()

expect carried_home_by(two_plates(), 1, :dates) == [
  Portion { dish: 0, food: :medjool, amount: 5 },
  Portion { dish: 1, food: :sukkari, amount: 7 },
]

test "parcels are listed by course, then largest first, with ties in the register's order" {
  var dishes = List<Dish>()
  for (food, amount) in [(Food.flatbread, 9), (:mint, 2), (:chilli, 5), (:mint, 5), (:sukkari, 1)] {
    var dish = Dish(:pot, food, 20, none, clock.supper, places.Place { house: 0, seat: 0 })
    dish.pack(3, amount)
    dish.pack(4, 10 - amount)
    dishes.push(dish)
  }

  expect parcels_of(dishes, 3).map(parcel => (parcel.dish, parcel.amount))
    == [(4, 1), (2, 5), (3, 5), (1, 2), (0, 9)]
  expect parcels_of(dishes, 5).is_empty()
}
