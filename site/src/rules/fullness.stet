// How full a dish looks at each minute of the evening.
import ./clock
import ./dishes { Dish }

// These are in order, from the least food to the most.
pub type Fullness = empty | little | half | full

pub fn fullness_at(dish: Dish, minute: Int) -> Fullness {
  spec held = still_to_go(dish, minute)
  claim (result == :full) == (3 * held > 2 * dish.amount)
  claim (result == :half) == (dish.amount < 3 * held <= 2 * dish.amount)
  claim (result == :little) == (0 < 3 * held <= dish.amount)
  claim (result == :empty) == (held == 0)

  left = left_at(dish, minute)
  if left == 0 { return :empty }
  if 3 * left <= dish.amount { return :little }
  if 3 * left <= 2 * dish.amount { :half } else { :full }
}

// What a dish holds is all that has yet to leave it.
spec fn still_to_go(dish: Dish, minute: Int) -> Int {
  to_eat = dish.stops.sum(stop => if stop.minute > minute { stop.eaten } else { 0 })
  to_pack = if minute < clock.packing { dish.parcels.sum(parcel => parcel.amount) } else { 0 }
  to_eat + to_pack + dish.left
}

fn left_at(dish: Dish, minute: Int) -> Int {
  claim result == still_to_go(dish, minute)

  eaten = dish.stops.sum(stop => if stop.minute <= minute { stop.eaten } else { 0 })
  packed = if minute >= clock.packing { dish.carried_home() } else { 0 }
  dish.amount - eaten - packed
}

pub proof fn no_dish_looks_eaten_from_before_sunset(dish: Dish, minute: Int) {
  require minute < clock.sunset and dish.amount > 0
  claim fullness_at(dish, minute) == :full
}

pub proof fn no_dish_refills(dish: Dish, earlier: Int, later: Int) {
  require earlier <= later
  claim Int(fullness_at(dish, later)) <= Int(fullness_at(dish, earlier))
}

// Nobody goes on to eat from a dish that looks empty, or to pack anything from it.
pub proof fn no_dish_looks_empty_while_it_holds_food(dish: Dish, minute: Int) {
  require fullness_at(dish, minute) == :empty
  claim every stop in dish.stops { stop.minute <= minute or stop.eaten == 0 }
  claim dish.left == 0 and (minute >= clock.packing or dish.carried_home() == 0)
}

pub proof fn a_cleared_dish_looks_empty(dish: Dish, minute: Int) {
  require dish.left == 0 and dish.last_stop().minute <= clock.packing <= minute
  claim fullness_at(dish, minute) == :empty
}
