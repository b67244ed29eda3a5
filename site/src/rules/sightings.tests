fn arrivals(evening: Evening, is_wanted: fn(Dish) -> Bool) -> List<Int> {
  evening.dishes.filter(is_wanted).map(dish => dish.stops[0].minute).sorted()
}

// This follows README.md's rules for a statement, and shares nothing with the code that makes the
// sightings.
fn check_sightings(evening: Evening) {
  all = gather(evening)
  pots = arrivals(evening, dish => dish.recipe == :pot)
  unrecorded = arrivals(evening, dish => dish.declared_by is none)
  expect (all.size, pots.size, unrecorded.size) == (24, 8, 15)
  expect pot_times(evening.dishes) == pots
  expect Set.of(all.map(seen => kindnesses.words(seen.kindness))).size == 24

  for seen in all {
    expect seen.witness != seen.cook and pots[0] <= seen.minute <= pots[7]
    expect pots.has(seen.minute) or unrecorded.all(minute => (minute - seen.minute).abs() >= 2)
    expect is_alibi(evening.dishes, seen.minute) == pots.has(seen.minute)
  }

  for house in 0..12 {
    reported = all.filter(seen => seen.witness == house)
    expect reported.size == 2 and reported[0].cook != reported[1].cook

    of_her = all.filter(seen => seen.cook == house)
    expect of_her.size == 2 and of_her[0].minute != of_her[1].minute
    expect of_her.count(seen => pots.has(seen.minute))
      == if house == evening.culprit.house { 0 } else { 1 }
  }
}

test "on every evening that there is, the sightings keep all of their rules" {
  set_time_limit(10m)
  for seed in 1..=seeds.last_seed { check_sightings(Evening(seed)) }
}

test "a case always has the same sightings, and the next case has others" (seed: Seed) {
  (these, next) = (gather(Evening(seed)), gather(Evening(seeds.next_seed(seed))))
  expect these == gather(Evening(seed))
  expect these.map(seen => seen.witness) != next.map(seen => seen.witness)
  expect these.map(seen => seen.minute) != next.map(seen => seen.minute)
  expect these.map(seen => seen.kindness) != next.map(seen => seen.kindness)
}

fn without_minutes(sightings: [Sighting]) -> List<Sighting> {
  sightings.map(seen => Sighting { ..seen, minute: 0 })
}

test "who saw whom, and doing what, is the same whoever the cook is" (seed: Seed, other: House) {
  evening = Evening(seed)
  expect without_minutes(observe(evening.dishes, other, seed)) == without_minutes(gather(evening))
}
