import ./clock

fn check_households(evening: Evening) {
  expect evening.households.sum(household => household.people) == 300
  for household in evening.households {
    for course in Course.all {
      account = evening.house_account(household.house, course)
      expect account.declared == household.brings.of_course(course)
      expect account.eaten == household.appetite.of_course(course)
      expect account.carried_home > account.declared
    }
  }
}

fn check_dishes(evening: Evening) {
  for dish in evening.dishes {
    maker = evening.households[dish.declared_by else evening.culprit.house]
    expect dish.food == maker.family.food(dish.food.course)
    expect dish.stops.size > 1 and dish.last_stop().minute < clock.home_time
    expect dish.carried_home() > 0
  }
}

test "on every evening that there is, everyone is full and goes home with more" {
  set_time_limit(10m)
  for seed in 1..=seeds.last_seed {
    evening = Evening(seed)
    check_households(evening)
    check_dishes(evening)
  }
}

test "a seed always gives the same evening, and the next seed gives another" (seed: Seed) {
  expect Evening(seed) == Evening(seed)
  expect Evening(seed).culprit.family != Evening(seeds.next_seed(seed)).culprit.family
}
