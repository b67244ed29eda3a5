// The Inquiry's books, which add up the dishes by food and by household.
import ./clock
import ./dishes { Dish, eaten_at, packed_for }
import ./menu { Course, Food }
import ./places { House }

pub data Account { declared: Int = 0, unrecorded: Int = 0, eaten: Int = 0, carried_home: Int = 0 }

// All that's known to have left the table.
pub fn Account.found(self) -> Int { @eaten + @carried_home }

// The Inquiry can work this out without knowing what came through the window.
pub fn Account.surplus(self) -> Int { @found() - @declared }

// Blank books would balance too, so each column is also tied to the dishes' own records.
pub spec fn is_true_account(account: Account, dishes: [Dish]) -> Bool {
  account.declared == dishes.sum(dish => if dish.declared_by is none { 0 } else { dish.amount })
    and account.unrecorded
      == dishes.sum(dish => if dish.declared_by is none { dish.amount } else { 0 })
    and account.eaten == dishes.sum(dish => dish.stops.sum(stop => stop.eaten))
    and account.carried_home == dishes.sum(dish => dish.parcels.sum(parcel => parcel.amount))
}

pub fn food_account(dishes: [Dish], food: Food) -> Account {
  // Once the table is cleared, the books balance if the unrecorded dishes are counted.
  claim if every dish in dishes { dish.left == 0 } {
    result.declared + result.unrecorded == result.eaten + result.carried_home
  }

  claim is_true_account(result, dishes.filter(dish => dish.food == food))

  var account = Account {}
  for dish in dishes {
    if dish.food == food { account.enter(dish) }
  }

  account
}

pub fn course_account(dishes: [Dish], course: Course) -> Account {
  claim if every dish in dishes { dish.left == 0 } {
    result.declared + result.unrecorded == result.eaten + result.carried_home
  }

  claim is_true_account(result, dishes.filter(dish => dish.food.course == course))

  var account = Account {}
  for dish in dishes {
    if dish.food.course == course { account.enter(dish) }
  }

  account
}

fn Account.enter(edit self, dish: Dish) {
  if dish.is_unrecorded() { @unrecorded += dish.amount } else { @declared += dish.amount }
  @eaten += dish.eaten()
  @carried_home += dish.carried_home()
}

// These three say what a household's figures mean, straight from the dishes' records.
pub spec fn total_declared(dishes: [Dish], house: Int, course: Course) -> Int {
  dishes.sum(
    dish => if dish.food.course == course and dish.declared_by is some(owner) and owner == house {
      dish.amount
    } else {
      0
    }
  )
}

pub spec fn total_eaten(dishes: [Dish], house: Int, course: Course) -> Int {
  dishes.sum(dish => if dish.food.course == course { eaten_at(dish, house) } else { 0 })
}

pub spec fn total_packed(dishes: [Dish], house: Int, course: Course) -> Int {
  dishes.sum(dish => if dish.food.course == course { packed_for(dish, house) } else { 0 })
}

pub spec fn total_unrecorded(dishes: [Dish], course: Course) -> Int {
  dishes.sum(dish => if dish.food.course == course and dish.declared_by is none {
    dish.amount
  } else {
    0
  })
}

// What one household admits to, which never includes an unrecorded dish.
pub fn house_account(dishes: [Dish], house: House, course: Course) -> Account {
  claim result.declared == total_declared(dishes, house, course) and result.unrecorded == 0
  claim result.eaten == total_eaten(dishes, house, course)
  claim result.carried_home == total_packed(dishes, house, course)

  var account = Account {}
  for dish in dishes {
    if dish.food.course != course { continue }
    if dish.declared_by == house { account.declared += dish.amount }
    account.eaten += dish.stops.sum(stop => if stop.place.house == house { stop.eaten } else { 0 })
    account.carried_home += dish.sent_to(house)
  }

  account
}

// How many dates, helpings and loaves had been eaten by the end of this minute.
pub fn eaten_by(dishes: [Dish], minute: Int) -> Int {
  claim result
    == dishes.sum(dish => dish.stops.filter(stop => stop.minute <= minute).sum(stop => stop.eaten))

  // The clock never shows anything eaten before sunset.
  claim if minute < clock.sunset { result == 0 }

  dishes.sum(dish => dish.stops.sum(stop => if stop.minute <= minute { stop.eaten } else { 0 }))
}

// Some or all of one dish, which is named by its position in the list.
pub data Portion { dish: Size, food: Food, amount: Size }

// Each portion leads to a different dish of this course, and is drawn as that dish's food.
spec fn are_traceable(bar: [Portion], dishes: [Dish], course: Course) -> Bool {
  (every portion in bar {
    portion.dish < dishes.size
      and portion.food == dishes[portion.dish].food
      and portion.food.course == course
      and portion.amount > 0
  }) and every i in 1..bar.size { bar[i - 1].dish < bar[i].dish }
}

pub fn declared_by(dishes: [Dish], house: House, course: Course) -> List<Portion> {
  claim are_traceable(result, dishes, course)
  claim every portion in result {
    dishes.get(portion.dish) is some(dish)
      and dish.declared_by == house
      and portion.amount == dish.amount
  }

  claim result.sum(portion => portion.amount) == total_declared(dishes, house, course)

  portions(dishes, course, dish => if dish.declared_by == house { dish.amount } else { 0 })
}

pub fn carried_home_by(dishes: [Dish], house: House, course: Course) -> List<Portion> {
  claim are_traceable(result, dishes, course)
  claim every portion in result {
    dishes.get(portion.dish) is some(dish) and portion.amount == packed_for(dish, house)
  }

  claim result.sum(portion => portion.amount) == total_packed(dishes, house, course)

  portions(dishes, course, dish => dish.sent_to(house))
}

// Parcels go by course, then largest first, and then in the register's order.
spec fn is_listed_before(a: Portion, b: Portion) -> Bool {
  if a.food.course != b.food.course { return Int(a.food.course) < Int(b.food.course) }
  if a.amount != b.amount { a.amount > b.amount } else { a.dish < b.dish }
}

// Everything that a household carried home.
pub fn parcels_of(dishes: [Dish], house: House) -> List<Portion> {
  claim every parcel in result {
    dishes.get(parcel.dish) is some(dish)
      and parcel.food == dish.food
      and parcel.amount == packed_for(dish, house)
      and parcel.amount > 0
  }

  claim every index, dish in dishes {
    packed_for(dish, house) == 0 or any parcel in result { parcel.dish == index }
  }

  claim every i in 1..result.size { is_listed_before(result[i - 1], result[i]) }

  var parcels = List<Portion>()
  for index, dish in dishes {
    invariant every j, parcel in parcels {
      parcel.dish < index and every i in 0..j { parcels[i].dish != parcel.dish }
    }

    amount = dish.sent_to(house)
    if amount > 0 {
      parcels.push(Portion { dish: index, food: dish.food, amount })
    }
  }

  parcels.sorted_by(parcel => (Int(parcel.food.course), -parcel.amount, parcel.dish))
}

fn portions(dishes: [Dish], course: Course, amount_of: fn(Dish) -> Int) -> List<Portion> {
  var found = List<Portion>()
  for index, dish in dishes {
    amount = amount_of(dish)
    if dish.food.course == course and amount > 0 {
      found.push(Portion { dish: index, food: dish.food, amount })
    }
  }

  found
}
