// Clearing the table. Nobody is allowed to leave with as little as they brought.
import random { Rng }
import ./books { total_packed }
import ./dishes { Dish, packed_for }
import ./households { Household }
import ./menu { Course }
import ./places { House, house_count }

pub fn send_home(edit dishes: List<Dish>, households: [Household], edit rng: Rng) {
  proved require households.size == house_count
  claim every dish in dishes { dish.left == 0 }
  claim are_as_served(dishes, old dishes)
  claim every course: Course { is_generous(dishes, households, course) }

  for course in Course.all { send_course_home(edit dishes, households, course, edit rng) }
}

// Each household's parcels of this course hold more than it brought.
pub spec fn is_generous(dishes: [Dish], households: [Household], course: Course) -> Bool {
  every house, household in households {
    total_packed(dishes, house, course) > household.brings.of_course(course)
  }
}

// Packing doesn't change what a dish was, who declared it or who ate from it.
spec fn is_as_served(dish: Dish, served: Dish) -> Bool {
  dish.food == served.food
    and dish.amount == served.amount
    and dish.declared_by == served.declared_by
    and dish.stops == served.stops
}

spec fn are_as_served(dishes: [Dish], served: [Dish]) -> Bool {
  dishes.size == served.size and every i, dish in dishes { is_as_served(dish, served[i]) }
}

spec fn total_left(dishes: [Dish], course: Course) -> Int {
  dishes.sum(dish => if dish.food.course == course { dish.left } else { 0 })
}

fn send_course_home(
  edit dishes: List<Dish>,
  households: [Household],
  course: Course,
  edit rng: Rng,
) {
  proved require households.size == house_count
  claim are_as_served(dishes, old dishes)
  claim every i, dish in dishes {
    if dish.food.course == course { dish.left == 0 } else { (old dishes).get(i) == dish }
  }

  claim is_generous(dishes, households, course)
  claim every other: Course {
    every house in 0..house_count {
      other == course
        or total_packed(dishes, house, other) == total_packed(old dishes, house, other)
    }
  }

  declared: List<Int> = households.map(household => household.brings.of_course(course))
  leftovers = dishes.sum(dish => if dish.food.course == course { dish.left } else { 0 })
  var owed = share_out(declared, leftovers, edit rng)
  for index in 0..dishes.size {
    invariant are_as_served(dishes, old dishes)
    invariant every i, dish in dishes {
      if dish.food.course == course {
        i >= index or dish.left == 0
      } else {
        (old dishes).get(i) == dish
      }
    }

    invariant owed.size == house_count and every share in owed { share >= 0 }
    invariant owed.sum() == total_left(dishes, course)
    invariant every house in 0..house_count {
      total_packed(dishes, house, course) + owed[house] > declared[house]
    }

    if dishes[index].food.course == course { empty_dish(edit dishes[index], edit owed) }
  }
}

// Everyone gets back one more than they declared, and the rest is pressed on them in handfuls.
fn share_out(declared: [Int], leftovers: Int, edit rng: Rng) -> List<Int> {
  require declared.size > 0 and leftovers >= declared.sum() + declared.size
  claim result.size == declared.size and result.sum() == leftovers
  claim every i in 0..declared.size { result[i] > declared[i] }

  var shares = declared.map(amount => amount + 1)
  var spare = leftovers - shares.sum()
  largest_handful = 1 + spare / 40
  while spare > 0 {
    handful = min(spare, rng.between(1, largest_handful))
    shares[rng.below(shares.size)] += handful
    spare -= handful
  }

  shares
}

// A dish is shared among the nearest households that are still owed something.
fn empty_dish(edit dish: Dish, edit owed: List<Int>) {
  proved require owed.size == house_count and every share in owed { share >= 0 }
  claim dish.left == 0 and is_as_served(dish, old dish)
  claim owed.size == house_count and every share in owed { share >= 0 }
  claim owed.sum() == (old owed).sum() - old dish.left
  claim every house in 0..house_count {
    packed_for(dish, house) + owed[house] == packed_for(old dish, house) + (old owed)[house]
  }

  here = dish.last_stop().place.house
  while dish.left > 0 {
    waiting = List.filled_by(house_count, house => house).filter(house => owed[house] > 0)
    house = waiting.min_by(other => (other - here).abs()) else panic("the shares cover every dish")
    amount = min(dish.left, owed[house])
    dish.pack(house, amount)
    owed[house] -= amount
  }
}

test "with nothing to spare, everyone still gets one more than they declared" {
  var rng = random.new(1)
  expect share_out([4, 0, 9], 16, edit rng) == [5, 1, 10]
}
