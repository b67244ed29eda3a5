import ./clock

fn check_households(evening: Evening) {
  expect evening.households.sum(household => household.people) == 300
  for household in evening.households {
    for course in Course.all {
      account = evening.house_account(household.house, course)
      expect account.declared == household.brings.of_course(course)
      expect account.eaten == household.appetite.of_course(course)
      expect account.carried_home > account.declared
    }
  }
}

fn check_dishes(evening: Evening) {
  for dish in evening.dishes {
    maker = evening.households[dish.declared_by else evening.culprit.house]
    expect dish.food == maker.family.food(dish.food.course)
    expect dish.stops.size > 1 and dish.last_stop().minute < clock.packing
    expect dish.carried_home() > 0
  }
}

test "on every evening that there is, everyone is full and goes home with more" {
  set_time_limit(10m)
  for seed in 1..=seeds.last_seed {
    evening = Evening(seed)
    check_households(evening)
    check_dishes(evening)
  }
}

test "a seed always gives the same evening, and the next seed gives another" (seed: Seed) {
  expect Evening(seed) == Evening(seed)
  expect Evening(seed).culprit.family != Evening(seeds.next_seed(seed)).culprit.family
}

// The rest are what the captions say in words that are the same on every evening.
fn check_opening_captions(evening: Evening) {
  for dish in evening.dishes {
    start = dish.stops[0]

    // "Each ribbon begins at a front door", unless it "joined the meal without paperwork".
    if dish.declared_by is some(house) {
      expect (start.minute, start.place.house) == (clock.table_laid, house)
    } else {
      expect start.minute > clock.supper
    }

    // Only dates are eaten at sunset, "the street goes to pray", and then "the dishes begin to
    // move".
    for stop in dish.stops.filter(stop => stop.minute <= clock.supper) {
      expect stop.place == start.place
      is_breaking_fast = stop.minute == clock.sunset and dish.food.course == :dates
      expect stop.eaten
        == if is_breaking_fast { evening.households[stop.place.house].people } else { 0 }
    }

    // A journey's first line is "Set on the table", which has no figure.
    expect start.eaten == 0
  }

  expect books.eaten_by(evening.dishes, clock.sunset) == 300
}

fn check_window_captions(evening: Evening) {
  unrecorded = evening.dishes.filter(dish => dish.declared_by is none)
  expect evening.dishes.size == 51

  // "Through this window came 4 plates, 8 pots and 3 baskets."
  for (course, recipe, count) in [
    (Course.dates, menu.Recipe.date_plate, 4),
    (:cooked, :pot, 8),
    (:bread, :bread_basket, 3),
  ] {
    expect evening.unrecorded_count(course) == count
    expect unrecorded.count(dish => dish.recipe == recipe and dish.food.course == course) == count
  }

  // Every pot is "without paperwork", and arrives "between" the first's time and the last's.
  pots = evening.dishes.filter(dish => dish.recipe == :pot)
  arrivals = pots.map(pot => pot.stops[0].minute)
  expect pots.size == 8 and arrivals == arrivals.sorted()
}

// "The Inquiry has stacked all" of them, so the twelve bars have to add up to the street's figure.
fn check_chart_captions(evening: Evening) {
  for course in Course.all {
    street = evening.course_account(course)
    houses = evening.households.map(household => evening.house_account(household.house, course))
    expect houses.sum(account => account.declared) == street.declared
    expect houses.sum(account => account.eaten) == street.eaten
    expect houses.sum(account => account.carried_home) == street.carried_home
  }
}

test "the captions' fixed words are true of every evening that there is" {
  set_time_limit(10m)
  for seed in 1..=seeds.last_seed {
    evening = Evening(seed)
    check_opening_captions(evening)
    check_window_captions(evening)
    check_chart_captions(evening)
  }
}

// A case's address can be shared, so its evening must never change.
test "every evening's cook, amounts, times and routes are as they were first published" {
  set_time_limit(10m)
  var hash: u64 = 0
  for seed in 1..=seeds.last_seed {
    evening = Evening(seed)
    var facts: List<Int> = [Int(evening.culprit.family), evening.culprit.house]
    for dish in evening.dishes {
      facts.extend([Int(dish.recipe), Int(dish.food), dish.amount])
      for stop in dish.stops {
        place = stop.place
        facts.extend([stop.minute, place.house, place.seat, Int(place.lane), stop.eaten])
      }

      for parcel in dish.parcels { facts.extend([parcel.house, parcel.amount]) }
    }

    for fact in facts { hash = hash *% 1_000_003 +% u64(fact) }
  }

  expect hash == 8953743795856193603
}

// A card has one line for each dish, so no dish may send the same household two parcels.
test "on every evening that there is, a household's list has just the parcels that it was packed" {
  set_time_limit(10m)
  for seed in 1..=seeds.last_seed {
    evening = Evening(seed)
    lists = List.filled_by(12, house => books.parcels_of(evening.dishes, house))
    expect lists.sum(list => list.size) == evening.dishes.sum(dish => dish.parcels.size)
    for index, dish in evening.dishes {
      for parcel in dish.parcels {
        expect lists[parcel.house].any(line => line.dish == index and line.amount == parcel.amount)
      }
    }
  }
}
