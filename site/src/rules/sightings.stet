// Who saw whom at the table, which is the second way to find the secret cook.
import random { Rng }
import ./dishes { Dish }
import ./evening { Evening }
import ./kindnesses { Kindness, kindness_count }
import ./places { House, house_count }
import ./seeds { Seed }

// The household at `witness` saw the cook of another house.
pub data Sighting { witness: House, cook: House, minute: Int, kindness: Kindness }

spec fn is_pot_time(dishes: [Dish], minute: Int) -> Bool {
  any dish in dishes {
    dish.recipe == :pot and dish.declared_by is none and dish.stops[0].minute == minute
  }
}

// No unrecorded dish arrived in that minute, or in the one before or after.
spec fn is_quiet(dishes: [Dish], minute: Int) -> Bool {
  every dish in dishes {
    dish.declared_by is not none or (dish.stops[0].minute - minute).abs() >= 2
  }
}

pub fn pot_times(dishes: [Dish]) -> List<Int> {
  claim every minute in result { is_pot_time(dishes, minute) }
  claim every dish in dishes {
    if dish.recipe == :pot and dish.declared_by is none { result.has(dish.stops[0].minute) }
  }

  dishes
    .filter(dish => dish.recipe == :pot and dish.is_unrecorded())
    .map(pot => pot.first_stop().minute)
}

// The secret cook was in her kitchen whenever a pot arrived, so whoever was seen then isn't her.
pub fn is_alibi(dishes: [Dish], minute: Int) -> Bool {
  claim result == is_pot_time(dishes, minute)

  pot_times(dishes).has(minute)
}

// Returns two sightings of each cook, in the order of their doors.
pub fn gather(evening: Evening) -> List<Sighting> {
  // The sightings alone clear exactly the eleven innocent cooks.
  claim every house in 0..house_count {
    (any seen in result {
      seen.cook == house and is_pot_time(evening.dishes, seen.minute)
    }) == (house != evening.culprit.house)
  }

  // Nobody sees the secret cook at the table while she's in her kitchen, or a minute either side.
  claim every seen in result {
    seen.cook != evening.culprit.house or is_quiet(evening.dishes, seen.minute)
  }

  sightings = observe(evening.dishes, evening.culprit.house, evening.seed)
  prove every house in 0..house_count { sightings[2 * house + 1].cook == house }
  sightings
}

// A household's statement, in order of time.
pub fn reported_by(sightings: [Sighting], witness: House) -> List<Sighting> {
  claim is_permutation(result, sightings.filter(seen => seen.witness == witness))
  claim every i in 1..result.size { result[i - 1].minute <= result[i].minute }

  sightings.filter(seen => seen.witness == witness).sorted_by(seen => seen.minute)
}

// What was heard at these doors, by cook and then by time.
pub fn notebook(sightings: [Sighting], doors: [House]) -> List<Sighting> {
  claim is_permutation(result, sightings.filter(seen => doors.has(seen.witness)))
  claim every i in 1..result.size {
    (result[i - 1].cook, result[i - 1].minute) <= (result[i].cook, result[i].minute)
  }

  sightings.filter(seen => doors.has(seen.witness)).sorted_by(seen => (seen.cook, seen.minute))
}

// Each cook's first sighting is at a quiet minute, and her second is her alibi, if she has one.
spec fn are_in_pairs(sightings: [Sighting], dishes: [Dish], culprit: House) -> Bool {
  every i, seen in sightings {
    seen.cook == i / 2
      and if i % 2 == 1 and seen.cook != culprit {
        is_pot_time(dishes, seen.minute)
      } else {
        is_quiet(dishes, seen.minute)
      }
  }
}

// Only the minutes depend on who the culprit is, since the same draws are made for every cook.
fn observe(dishes: [Dish], culprit: House, seed: Seed) -> List<Sighting> {
  claim result.size == 2 * house_count and are_in_pairs(result, dishes, culprit)

  (pots, quiet) = (pot_times(dishes), quiet_minutes(dishes))
  if quiet.size < 2 { panic("fifteen arrivals always leave some quiet minutes") }

  // The supper has stream 1. Drawing from another leaves every evening as it was.
  var rng = random.stream(seed, 2)
  witnesses = choose_witnesses(edit rng)
  var kindnesses: List<Kindness> = List.filled_by(kindness_count, kindness => kindness)
  rng.shuffle(edit kindnesses)

  var sightings = List<Sighting>()
  for cook in 0..house_count {
    invariant sightings.size == 2 * cook and are_in_pairs(sightings, dishes, culprit)

    alibi = pots[rng.below(pots.size)]
    (one, another) = two_below(quiet.size, edit rng)
    for i, minute in [quiet[one], if cook == culprit { quiet[another] } else { alibi }] {
      kindness = kindnesses[2 * cook + i]
      sightings.push(Sighting { witness: witnesses[cook][i], cook, minute, kindness })
    }
  }

  sightings
}

// These are between the first pot and the last.
fn quiet_minutes(dishes: [Dish]) -> List<Int> {
  claim every minute in result { is_quiet(dishes, minute) }

  pots = pot_times(dishes)
  (first, last) = (pots.min() else return [], pots.max() else return [])
  var quiet = List<Int>()
  for minute in first..last {
    if dishes.all(
      dish => not dish.is_unrecorded() or (dish.first_stop().minute - minute).abs() >= 2
    ) {
      quiet.push(minute)
    }
  }

  quiet
}

// The households stand in a ring, and each cook is seen by those at the same two distances from
// her. So each household sees two cooks, and never its own.
fn choose_witnesses(edit rng: Rng) -> List<List<House>> {
  var ring: List<House> = List.filled_by(house_count, house => house)
  rng.shuffle(edit ring)
  (one, another) = two_below(house_count - 1, edit rng)

  var witnesses = List.filled(house_count, List<House>())
  for at, cook in ring {
    witnesses[cook] = [ring[(at + 1 + one) % house_count], ring[(at + 1 + another) % house_count]]
    rng.shuffle(edit witnesses[cook])
  }

  witnesses
}

// Draws two different numbers.
fn two_below(count: Size, edit rng: Rng) -> (Size, Size) {
  require count >= 2
  claim result.0 != result.1 and result.0 < count and result.1 < count

  first = rng.below(count)
  (first, (first + rng.between(1, count - 1)) % count)
}
