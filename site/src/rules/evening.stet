// One whole evening, worked out from its seed.
import random
import ./books { Account }
import ./dishes { Dish }
import ./families { Family }
import ./households { Household, is_a_meal, is_street, move_in }
import ./leftovers
import ./menu { Course, Food }
import ./places { House }
import ./seeds { Seed }
import ./supper

pub type Evening {
  pub readonly seed: Seed,
  pub readonly households: List<Household>,
  pub readonly dishes: List<Dish>,
  pub readonly culprit: Household,
}
  // There are three hundred neighbours in twelve households, and the cook's is one of them.
  claim is_street(@households) and @households.sum(household => household.people) == 300
  claim @households.get(@culprit.house) == @culprit
  claim @culprit.family == seeds.secret_cook(@seed)
  // The table has been cleared.
  claim every dish in @dishes { dish.left == 0 }
  // Each dish is of its maker's kind, so every unrecorded one is of the secret cook's.
  claim every dish in @dishes { supper.is_of_its_kitchen(dish, @households, @culprit) }
  // She alone made more than enough of each course for all three hundred.
  claim every course: Course {
    books.total_unrecorded(@dishes, course) > supper.total_appetite(@households, course)
  }
  // Every household declares what it brought, and eats until it's full.
  claim every course: Course { supper.is_shared(@dishes, @households, course) }
  claim every household in @households { is_a_meal(household.appetite, household.people) }
  // Every household carries home more of each course than it brought.
  claim every course: Course { leftovers.is_generous(@dishes, @households, course) }

pub fn Evening.new(seed: Seed) -> Evening {
  claim result.seed == seed

  var rng = random.new(seed)
  households = move_in(edit rng)
  culprit = households.first_where(household => household.family == seeds.secret_cook(seed))
    else panic("every family has a house")

  var dishes = supper.serve(households, culprit, random.stream(seed, 1))
  leftovers.send_home(edit dishes, households, edit rng)
  Evening { seed, households, dishes, culprit }
}

pub fn Evening.food_account(self, food: Food) -> Account {
  claim result.declared + result.unrecorded == result.eaten + result.carried_home
  claim books.is_true_account(result, @dishes.filter(dish => dish.food == food))
  claim (result.unrecorded != 0) == (@culprit.family.food(food.course) == food)

  // All of a course's unrecorded food is of her kind, and there's always some.
  prove if @culprit.family.food(food.course) == food {
    books.total_unrecorded(@dishes, food.course)
      == @dishes.sum(dish => if dish.food == food and dish.declared_by is none {
        dish.amount
      } else {
        0
      })
  }

  prove supper.total_appetite(@households, food.course) >= 0
  prove @dishes
      .filter(dish => dish.food == food)
      .sum(dish => if dish.declared_by is none { dish.amount } else { 0 })
    == @dishes.sum(dish => if dish.food == food and dish.declared_by is none {
      dish.amount
    } else {
      0
    })

  books.food_account(@dishes, food)
}

pub fn Evening.course_account(self, course: Course) -> Account {
  claim result.declared + result.unrecorded == result.eaten + result.carried_home
  claim books.is_true_account(result, @dishes.filter(dish => dish.food.course == course))

  books.course_account(@dishes, course)
}

pub fn Evening.house_account(self, house: House, course: Course) -> Account {
  claim result.declared == @households[house].brings.of_course(course)
  claim result.eaten == @households[house].appetite.of_course(course)
  claim result.carried_home == books.total_packed(@dishes, house, course)
  claim result.carried_home > result.declared

  books.house_account(@dishes, house, course)
}

pub fn Evening.unrecorded_count(self, course: Course) -> Size {
  @dishes.count(dish => dish.is_unrecorded() and dish.food.course == course)
}
