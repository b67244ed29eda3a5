// One whole evening, worked out from its seed.
import random
import ./books { Account }
import ./dishes { Dish }
import ./families { Family }
import ./households { Household, is_street, move_in }
import ./leftovers
import ./menu { Course, Food }
import ./places { House }
import ./seeds { Seed }
import ./supper

pub type Evening {
  pub readonly seed: Seed,
  pub readonly households: List<Household>,
  pub readonly dishes: List<Dish>,
  pub readonly culprit: Household,
}
  // There are three hundred neighbours in twelve households, and the cook's is one of them.
  claim is_street(@households) and @households.sum(household => household.people) == 300
  claim @households.get(@culprit.house) == @culprit
  claim every dish in @dishes { dish.left == 0 }
  claim @culprit.family == seeds.secret_cook(@seed)
  // Every household carries home more of each course than it brought.
  claim every course: Course { leftovers.is_generous(@dishes, @households, course) }

pub fn Evening.new(seed: Seed) -> Evening {
  claim result.seed == seed

  var rng = random.new(seed)
  households = move_in(edit rng)
  culprit = households.first_where(household => household.family == seeds.secret_cook(seed))
    else panic("every family has a house")

  var dishes = supper.serve(households, culprit, random.stream(seed, 1))
  leftovers.send_home(edit dishes, households, edit rng)
  Evening { seed, households, dishes, culprit }
}

pub fn Evening.food_account(self, food: Food) -> Account {
  claim result.declared + result.unrecorded == result.eaten + result.carried_home
  claim books.is_true_account(result, @dishes.filter(dish => dish.food == food))

  books.food_account(@dishes, food)
}

pub fn Evening.course_account(self, course: Course) -> Account {
  claim result.declared + result.unrecorded == result.eaten + result.carried_home
  claim books.is_true_account(result, @dishes.filter(dish => dish.food.course == course))

  books.course_account(@dishes, course)
}

pub fn Evening.house_account(self, house: House, course: Course) -> Account {
  books.house_account(@dishes, house, course)
}

pub fn Evening.unrecorded_count(self, course: Course) -> Size {
  @dishes.count(dish => dish.is_unrecorded() and dish.food.course == course)
}
