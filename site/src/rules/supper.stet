// The meal itself, minute by minute.
import random { Rng }
import ./books { total_declared, total_eaten, total_unrecorded }
import ./clock
import ./dishes { Dish }
import ./households { Amounts, Household, is_street }
import ./menu { Course, Recipe }
import ./places { House, Lane, Place, house_count, places_per_house }

// The most that a household will take from one dish while others are watching.
table polite_share(course: Course) -> Int {
  :dates  => 3
  :cooked => 7
  :bread  => 1
}

// The number of dishes that it takes the secret cook to get a course out of the window.
table secret_batches(course: Course) -> Int {
  :dates  => 4
  :cooked => 8
  :bread  => 3
}

// Which way along the table a dish is going, and when it's next passed.
type Errand { heading: Int, due: Int }

type Supper {
  rng: Rng,
  hunger: List<Amounts>,
  dishes: List<Dish> = [],
  // There's one of these for each dish.
  errands: List<Errand> = [],
  // The claims need these two, which are never built.
  households: ProofOnly<List<Household>>,
  cook: ProofOnly<Household>,
}
  claim @hunger.size == house_count and is_street(@households)
  claim every dish in @dishes { is_of_its_kitchen(dish, @households, @cook) }
  // No dish ever stands where another is.
  claim every j in 0..@dishes.size {
    every i in 0..j { @dishes[i].last_stop().place != @dishes[j].last_stop().place }
  }
  // A household's hunger goes down by just what the dishes say that it ate.
  claim every course: Course {
    every house, household in @households {
      total_eaten(@dishes, house, course) + @hunger[house].of_course(course)
        == household.appetite.of_course(course)
    }
  }

// A dish is of its maker's one kind. If nobody declared it, its maker is the secret cook.
pub spec fn is_of_its_kitchen(dish: Dish, households: [Household], cook: Household) -> Bool {
  match dish.declared_by {
    some(house) =>
      households.get(house) is some(maker) and dish.food == maker.family.food(dish.food.course)
    none => dish.food == cook.family.food(dish.food.course)
  }
}

// Each household put what it brought on the table, and ate exactly until it was full.
pub spec fn is_shared(dishes: [Dish], households: [Household], course: Course) -> Bool {
  every house, household in households {
    total_declared(dishes, house, course) == household.brings.of_course(course)
      and total_eaten(dishes, house, course) == household.appetite.of_course(course)
  }
}

pub spec fn total_appetite(households: [Household], course: Course) -> Int {
  households.sum(household => household.appetite.of_course(course))
}

spec fn same_declarations(dishes: [Dish], earlier: [Dish]) -> Bool {
  every course: Course {
    every house in 0..house_count {
      total_declared(dishes, house, course) == total_declared(earlier, house, course)
    }
  }
}

// No food has been brought to the table, or taken from it.
spec fn same_supplies(dishes: [Dish], earlier: [Dish]) -> Bool {
  same_declarations(dishes, earlier) and every course: Course {
    total_unrecorded(dishes, course) == total_unrecorded(earlier, course)
  }
}

// A dish that's waiting in the secret kitchen.
type Batch { course: Course, amount: Size, minute: Int }

// How much of a course is due out of the window before this minute.
spec fn total_due(batches: [Batch], course: Course, before: Int) -> Int {
  batches.sum(batch => if batch.course == course and clock.supper <= batch.minute < before {
    batch.amount
  } else {
    0
  })
}

// Returns every dish as it stands when the last neighbour is full.
pub fn serve(households: [Household], cook: Household, take rng: Rng) -> List<Dish> {
  proved require is_street(households)
  claim every dish in result { is_of_its_kitchen(dish, households, cook) }
  claim every course: Course { is_shared(result, households, course) }
  claim every course: Course {
    total_unrecorded(result, course) > total_appetite(households, course)
  }

  var supper = Supper {
    rng,
    hunger: households.map(household => household.appetite),
    households: proof_only(households),
    cook: proof_only(cook),
  }

  for laid, household in households {
    invariant every course: Course {
      every house, each in households {
        total_declared(supper.dishes, house, course)
          == if house < laid { each.brings.of_course(course) } else { 0 }
      }
    }

    supper.lay_table(household)
  }

  spec as_laid = supper.dishes
  for household in households {
    invariant same_supplies(supper.dishes, as_laid)

    supper.break_fast(household)
  }

  batches = plan_batches(households, edit supper.rng)
  supper.dine(batches, cook)
  supper.fill_everyone()
  supper.dishes
}

// The dishes go round until last call, and the secret ones join them as they fall due.
fn Supper.dine(edit self, batches: [Batch], cook: Household) {
  proved require cook == @cook
  claim same_declarations(@dishes, old @dishes)
  claim every course: Course {
    total_unrecorded(@dishes, course) >= total_due(batches, course, clock.last_call)
  }

  for minute in clock.supper..clock.last_call {
    invariant every course: Course {
      total_unrecorded(@dishes, course) >= total_due(batches, course, minute)
    }

    for at, batch in batches {
      invariant every course: Course {
        total_unrecorded(@dishes, course)
          >= total_due(batches[..at], course, minute + 1) + total_due(batches[at..], course, minute)
      }

      if batch.minute == minute { @smuggle(batch, cook) }
    }

    for index in 0..@dishes.size {
      if @errands[index].due == minute { @pass_along(index, minute) }
    }
  }
}

fn Supper.fill_everyone(edit self) {
  claim same_supplies(@dishes, old @dishes)
  claim every hunger in @hunger {
    every course: Course { hunger.of_course(course) == 0 }
  }

  for house in 0..house_count {
    for course in Course.all { @insist(house, course) }
    prove every course: Course { @hunger[house].of_course(course) == 0 }
  }
}

// She cooks enough for the whole street in case nobody else brings anything, and then a bit more.
fn plan_batches(households: [Household], edit rng: Rng) -> List<Batch> {
  claim every course: Course {
    total_due(result, course, clock.last_call) > total_appetite(households, course)
  }

  var batches = List<Batch>()
  for course in Course.all {
    count = secret_batches(course)
    enough = households.sum(household => household.appetite.of_course(course)) + house_count
    share = enough.ceil_div(count)
    gap = (clock.last_call - clock.supper - 20) / count
    for i in 0..count {
      amount = share + rng.between(share / 4, share / 2)
      batches.push(Batch { course, amount, minute: clock.supper + 2 + i * gap + rng.below(gap) })
    }
  }

  batches
}

fn recipe_for(course: Course, cooked: Recipe) -> Recipe {
  match course {
    :dates => :date_plate
    :cooked => cooked
    :bread => :bread_basket
  }
}

fn Supper.lay_table(edit self, household: Household) {
  proved require @households[household.house] == household
  claim every course: Course {
    every other in 0..house_count {
      total_declared(@dishes, other, course)
        == total_declared(old @dishes, other, course)
          + if other == household.house { household.brings.of_course(course) } else { 0 }
    }
  }

  (house, family) = (household.house, household.family)
  for course in Course.all {
    recipe = recipe_for(course, family.recipe)
    amount = household.brings.of_course(course)
    @add(Dish(recipe, family.food(course), amount, house, clock.table_laid, @find_room(house)))
  }
}

// Everyone has one date from their own household's plate, at the moment that they may.
fn Supper.break_fast(edit self, household: Household) {
  claim same_supplies(@dishes, old @dishes)

  index = @dishes.find_where(
    dish => dish.declared_by == household.house and dish.recipe == :date_plate
  ) else panic("every household brings dates")
  @offer(index, clock.sunset, @dishes[index].last_stop().place, household.people)
}

// A child runs the dish to any part of the table, so where it turns up says nothing about the cook.
fn Supper.smuggle(edit self, batch: Batch, cook: Household) {
  proved require cook == @cook
  claim same_declarations(@dishes, old @dishes)
  claim every course: Course {
    total_unrecorded(@dishes, course)
      == total_unrecorded(old @dishes, course)
        + if course == batch.course { batch.amount } else { 0 }
  }

  place = @find_room(@rng.below(house_count))
  food = cook.family.food(batch.course)
  @add(Dish(recipe_for(batch.course, :pot), food, batch.amount, none, batch.minute, place))
}

fn Supper.add(edit self, take dish: Dish) {
  proved require is_of_its_kitchen(dish, @households, @cook)
    and every stop in dish.stops { stop.eaten == 0 }
  proved require every other in @dishes { other.last_stop().place != dish.last_stop().place }
  claim @dishes == old @dishes + [old dish]

  due = max(dish.first_stop().minute, clock.supper) + @rng.between(2, 9)
  @errands.push(Errand { heading: if @rng.chance(0.5) { 1 } else { -1 }, due })
  @dishes.push(dish)
}

// A dish goes next door. It turns round at the end of the table, or if someone says "No, you
// first."
fn Supper.pass_along(edit self, index: Size, minute: Int) {
  claim same_supplies(@dishes, old @dishes)

  from = @dishes[index].last_stop().place.house
  var heading = @errands[index].heading
  if @rng.chance(0.1) { heading = -heading }
  if House.of(from + heading) is none { heading = -heading }

  share = @rng.between(1, polite_share(@dishes[index].food.course))
  @offer(index, minute, @find_room(from + heading), share)
  if @dishes[index].left > 1 {
    @errands[index] = Errand { heading, due: minute + @rng.between(8, 14) }
  }
}

spec fn is_no_hungrier(hunger: [Amounts], earlier: [Amounts]) -> Bool {
  hunger.size == earlier.size and every course: Course {
    every house, left in hunger { left.of_course(course) <= earlier[house].of_course(course) }
  }
}

// At last call, a household that still has room is sent the nearest dishes until it hasn't.
fn Supper.insist(edit self, house: House, course: Course) {
  claim same_supplies(@dishes, old @dishes) and is_no_hungrier(@hunger, old @hunger)
  claim @hunger[house].of_course(course) == 0

  minute = clock.last_call + 4 + house
  while @hunger[house].of_course(course) > 0 {
    @offer(@nearest(course, house), minute, @find_room(house), @hunger[house].of_course(course))
  }
}

fn Supper.nearest(self, course: Course, house: House) -> Size {
  List
      .filled_by(@dishes.size, index => index)
      .filter(index => @dishes[index].food.course == course and @dishes[index].left > 1)
      .min_by(index => (@dishes[index].last_stop().place.house - house).abs())
    else panic("the secret cook alone has made enough for everyone")
}

fn Supper.offer(edit self, index: Size, minute: Int, place: Place, share: Size) {
  proved require every i, dish in @dishes { i == index or dish.last_stop().place != place }
  claim same_supplies(@dishes, old @dishes) and is_no_hungrier(@hunger, old @hunger)

  edit hunger = @hunger[place.house].of_course(@dishes[index].food.course)
  hunger -= @dishes[index].pass(minute, place, min(share, hunger))
}

// Picks an empty spot in front of a household, in the first lane that has one.
fn Supper.find_room(edit self, house: House) -> Place {
  claim result.house == house and every dish in @dishes { dish.last_stop().place != result }

  for lane in Lane.all {
    var free = List<Place>()
    for seat in lane.first_seat..places_per_house {
      place = Place { house, seat, lane }
      if @dishes.all(dish => dish.last_stop().place != place) { free.push(place) }
    }

    if @rng.choice(free) is some(place) { return place }
  }

  panic("no household ever has twenty-two dishes in front of it")
}
