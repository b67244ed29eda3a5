// The meal itself, minute by minute.
import random { Rng }
import ./clock
import ./dishes { Dish }
import ./households { Amounts, Household }
import ./menu { Course, Recipe }
import ./places { House, Place, Seat, house_count, places_per_house }

// The most that a household will take from one dish while others are watching.
table polite_share(course: Course) -> Int {
  :dates  => 3
  :cooked => 7
  :bread  => 1
}

// The number of dishes that it takes the secret cook to get a course out of the window.
table secret_batches(course: Course) -> Int {
  :dates  => 4
  :cooked => 8
  :bread  => 3
}

// Which way along the table a dish is going, and when it's next passed.
type Errand { heading: Int, due: Int }

type Supper {
  rng: Rng,
  hunger: List<Amounts>,
  dishes: List<Dish> = [],
  // There's one of these for each dish.
  errands: List<Errand> = [],
}

// A dish that's waiting in the secret kitchen.
type Batch { course: Course, amount: Size, minute: Int }

// Returns every dish as it stands when the last neighbour is full.
pub fn serve(households: [Household], cook: Household, take rng: Rng) -> List<Dish> {
  var supper = Supper { rng, hunger: households.map(household => household.appetite) }
  for household in households { supper.lay_table(household) }
  for household in households { supper.break_fast(household) }

  batches = plan_batches(households, edit supper.rng)
  for minute in clock.supper..clock.last_call {
    for batch in batches {
      if batch.minute == minute { supper.smuggle(batch, cook) }
    }

    for index in 0..supper.dishes.size {
      if supper.errands[index].due == minute { supper.pass_along(index, minute) }
    }
  }

  for household in households {
    for course in Course.all { supper.insist(household.house, course) }
  }

  supper.dishes
}

// She cooks enough for the whole street in case nobody else brings anything, and then a bit more.
fn plan_batches(households: [Household], edit rng: Rng) -> List<Batch> {
  var batches = List<Batch>()
  for course in Course.all {
    count = secret_batches(course)
    enough = households.sum(household => household.appetite.of_course(course)) + house_count
    share = enough.ceil_div(count)
    gap = (clock.last_call - clock.supper - 20) / count
    for i in 0..count {
      amount = share + rng.between(share / 4, share / 2)
      batches.push(Batch { course, amount, minute: clock.supper + 2 + i * gap + rng.below(gap) })
    }
  }

  batches
}

fn recipe_for(course: Course, cooked: Recipe) -> Recipe {
  match course {
    :dates => :date_plate
    :cooked => cooked
    :bread => :bread_basket
  }
}

fn Supper.lay_table(edit self, household: Household) {
  (house, family) = (household.house, household.family)
  for course in Course.all {
    recipe = recipe_for(course, family.recipe)
    amount = household.brings.of_course(course)
    @add(Dish(recipe, family.food(course), amount, house, clock.table_laid, @find_room(house)))
  }
}

// Everyone has one date from their own household's plate, at the moment that they may.
fn Supper.break_fast(edit self, household: Household) {
  index = @dishes.find_where(
    dish => dish.declared_by == household.house and dish.recipe == :date_plate
  ) else panic("every household brings dates")
  @offer(index, clock.sunset, @dishes[index].last_stop().place, household.people)
}

// A child runs the dish to any part of the table, so where it turns up says nothing about the cook.
fn Supper.smuggle(edit self, batch: Batch, cook: Household) {
  place = @find_room(@rng.below(house_count))
  food = cook.family.food(batch.course)
  @add(Dish(recipe_for(batch.course, :pot), food, batch.amount, none, batch.minute, place))
}

fn Supper.add(edit self, take dish: Dish) {
  due = max(dish.first_stop().minute, clock.supper) + @rng.between(2, 9)
  @errands.push(Errand { heading: if @rng.chance(0.5) { 1 } else { -1 }, due })
  @dishes.push(dish)
}

// A dish goes next door. It turns round at the end of the table, or if someone says "No, you
// first."
fn Supper.pass_along(edit self, index: Size, minute: Int) {
  from = @dishes[index].last_stop().place.house
  var heading = @errands[index].heading
  if @rng.chance(0.1) { heading = -heading }
  if House.of(from + heading) is none { heading = -heading }

  share = @rng.between(1, polite_share(@dishes[index].food.course))
  @offer(index, minute, @find_room(from + heading), share)
  if @dishes[index].left > 1 {
    @errands[index] = Errand { heading, due: minute + @rng.between(8, 14) }
  }
}

// At last call, a household that still has room is sent the nearest dishes until it hasn't.
fn Supper.insist(edit self, house: House, course: Course) {
  minute = clock.last_call + 4 + house
  while @hunger[house].of_course(course) > 0 {
    @offer(@nearest(course, house), minute, @find_room(house), @hunger[house].of_course(course))
  }
}

fn Supper.nearest(self, course: Course, house: House) -> Size {
  List
      .filled_by(@dishes.size, index => index)
      .filter(index => @dishes[index].food.course == course and @dishes[index].left > 1)
      .min_by(index => (@dishes[index].last_stop().place.house - house).abs())
    else panic("the secret cook alone has made enough for everyone")
}

fn Supper.offer(edit self, index: Size, minute: Int, place: Place, share: Size) {
  edit hunger = @hunger[place.house].of_course(@dishes[index].food.course)
  hunger -= @dishes[index].pass(minute, place, min(share, hunger))
}

// Picks an empty spot in front of a household. If there isn't one, the dish is squeezed in anyway.
fn Supper.find_room(edit self, house: House) -> Place {
  var free: List<Seat> = List.filled_by(places_per_house, seat => seat)
  for dish in @dishes {
    taken = dish.last_stop().place
    if taken.house == house { free.retain(seat => seat != taken.seat) }
  }

  Place { house, seat: @rng.choice(free) else @rng.below(places_per_house) }
}
