import ./books
import ./households { move_in }

test "three hundred neighbours eat exactly until they are full" (seed: u16) {
  var rng = random.new(seed)
  street = move_in(edit rng)
  served = serve(street, street[seed % 12], rng)

  expect street.sum(household => household.people) == 300
  for household in street {
    for course in Course.all {
      account = books.house_account(served, household.house, course)
      expect account.eaten == household.appetite.of_course(course)
    }
  }
}

test "each neighbour has one date at sunset, and then nothing until after the prayer" (seed: u16) {
  var rng = random.new(seed)
  street = move_in(edit rng)
  served = serve(street, street[0], rng)

  expect books.eaten_by(served, clock.sunset - 1) == 0
  expect books.eaten_by(served, clock.sunset) == 300
  expect books.eaten_by(served, clock.supper) == 300
}

test "whoever the cook is, the dishes hold as much and go the same ways" (seed: u16) {
  var rng = random.new(seed)
  street = move_in(edit rng)
  meals =
    street.map(cook => serve(street, cook, rng).map(dish => (dish.recipe, dish.amount, dish.stops)))

  expect meals.all(meal => meal == meals[0])
}
