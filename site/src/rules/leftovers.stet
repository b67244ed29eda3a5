// Clearing the table. Nobody is allowed to leave with as little as they brought.
import random { Rng }
import ./dishes { Dish }
import ./households { Household }
import ./menu { Course }
import ./places { House, house_count }

pub fn send_home(edit dishes: List<Dish>, households: [Household], edit rng: Rng) {
  claim every dish in dishes { dish.left == 0 }

  var owed = List<List<Int>>()
  for course in Course.all {
    declared: List<Int> = households.map(household => household.brings.of_course(course))
    leftovers = dishes.sum(dish => if dish.food.course == course { dish.left } else { 0 })
    owed.push(share_out(declared, leftovers, edit rng))
  }

  for edit dish in dishes { empty_dish(edit dish, edit owed[Int(dish.food.course)]) }
}

// Everyone gets back one more than they declared, and the rest is pressed on them in handfuls.
fn share_out(declared: [Int], leftovers: Int, edit rng: Rng) -> List<Int> {
  require declared.size > 0 and leftovers >= declared.sum() + declared.size
  claim result.size == declared.size and result.sum() == leftovers
  claim every i in 0..declared.size { result[i] > declared[i] }

  var shares = declared.map(amount => amount + 1)
  var spare = leftovers - shares.sum()
  largest_handful = 1 + spare / 40
  while spare > 0 {
    handful = min(spare, rng.between(1, largest_handful))
    shares[rng.below(shares.size)] += handful
    spare -= handful
  }

  shares
}

// A dish is shared among the nearest households that are still owed something.
fn empty_dish(edit dish: Dish, edit owed: List<Int>) {
  claim dish.left == 0

  here = dish.last_stop().place.house
  while dish.left > 0 {
    waiting = List.filled_by(house_count, house => house).filter(house => owed[house] > 0)
    house = waiting.min_by(other => (other - here).abs()) else panic("the shares cover every dish")
    amount = min(dish.left, owed[house])
    dish.pack(house, amount)
    owed[house] -= amount
  }
}

test "with nothing to spare, everyone still gets one more than they declared" {
  var rng = random.new(1)
  expect share_out([4, 0, 9], 16, edit rng) == [5, 1, 10]
}
