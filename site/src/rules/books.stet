// The Inquiry's books, which add up the dishes by food and by household.
import ./dishes { Dish }
import ./menu { Course, Food }
import ./places { House }

pub data Account { declared: Int = 0, unrecorded: Int = 0, eaten: Int = 0, carried_home: Int = 0 }

// All that's known to have left the table.
pub fn Account.found(self) -> Int { @eaten + @carried_home }

// The Inquiry can work this out without knowing what came through the window.
pub fn Account.surplus(self) -> Int { @found() - @declared }

// Blank books would balance too, so each column is also tied to the dishes' own records.
spec fn is_true_account(account: Account, dishes: [Dish]) -> Bool {
  account.declared == dishes.sum(dish => if dish.declared_by is none { 0 } else { dish.amount })
    and account.unrecorded
      == dishes.sum(dish => if dish.declared_by is none { dish.amount } else { 0 })
    and account.eaten == dishes.sum(dish => dish.stops.sum(stop => stop.eaten))
    and account.carried_home == dishes.sum(dish => dish.parcels.sum(parcel => parcel.amount))
}

pub fn food_account(dishes: [Dish], food: Food) -> Account {
  // Once the table is cleared, the books balance if the unrecorded dishes are counted.
  claim if every dish in dishes { dish.left == 0 } {
    result.declared + result.unrecorded == result.eaten + result.carried_home
  }

  claim is_true_account(result, dishes.filter(dish => dish.food == food))

  var account = Account {}
  for dish in dishes {
    if dish.food == food { account.enter(dish) }
  }

  account
}

pub fn course_account(dishes: [Dish], course: Course) -> Account {
  claim if every dish in dishes { dish.left == 0 } {
    result.declared + result.unrecorded == result.eaten + result.carried_home
  }

  claim is_true_account(result, dishes.filter(dish => dish.food.course == course))

  var account = Account {}
  for dish in dishes {
    if dish.food.course == course { account.enter(dish) }
  }

  account
}

fn Account.enter(edit self, dish: Dish) {
  if dish.is_unrecorded() { @unrecorded += dish.amount } else { @declared += dish.amount }
  @eaten += dish.eaten()
  @carried_home += dish.carried_home()
}

// What one household admits to, which never includes an unrecorded dish.
pub fn house_account(dishes: [Dish], house: House, course: Course) -> Account {
  var account = Account {}
  for dish in dishes {
    if dish.food.course != course { continue }
    if dish.declared_by == house { account.declared += dish.amount }
    account.eaten += dish.stops.sum(stop => if stop.place.house == house { stop.eaten } else { 0 })
    account.carried_home += dish.sent_to(house)
  }

  account
}

// How many dates, helpings and loaves had been eaten by the end of this minute.
pub fn eaten_by(dishes: [Dish], minute: Int) -> Int {
  dishes.sum(dish => dish.stops.sum(stop => if stop.minute <= minute { stop.eaten } else { 0 }))
}

// Some or all of one dish, which is named by its position in the list.
pub data Portion { dish: Size, food: Food, amount: Size }

pub fn declared_by(dishes: [Dish], house: House, course: Course) -> List<Portion> {
  portions(dishes, course, dish => if dish.declared_by == house { dish.amount } else { 0 })
}

pub fn carried_home_by(dishes: [Dish], house: House, course: Course) -> List<Portion> {
  portions(dishes, course, dish => dish.sent_to(house))
}

fn portions(dishes: [Dish], course: Course, amount_of: fn(Dish) -> Int) -> List<Portion> {
  var found = List<Portion>()
  for index, dish in dishes {
    amount = amount_of(dish)
    if dish.food.course == course and amount > 0 {
      found.push(Portion { dish: index, food: dish.food, amount })
    }
  }

  found
}
