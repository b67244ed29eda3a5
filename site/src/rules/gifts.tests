import random
import ./clock
import ./evening { Evening }
import ./households { move_in }
import ./leftovers
import ./places { Place }
import ./seeds
import ./supper

// The first two households each eat from a plate of twenty dates, and take the rest home.
fn shared_plate(declared_by: House?) -> Dish {
  (first, second) = (Place { house: 0, seat: 0 }, Place { house: 1, seat: 0 })
  var dish = Dish(:date_plate, :medjool, 20, declared_by, clock.table_laid, first)
  _ = dish.pass(clock.sunset, first, 1)
  _ = dish.pass(clock.supper, second, 2)
  dish.pack(0, 7)
  dish.pack(1, 10)
  dish
}

fn dates_given(dishes: [Dish], known_cook: House?) -> List<Int> {
  standings(dishes, known_cook)[..3].map(standing => standing.gift.dates)
}

expect dates_given([shared_plate(0)], none) == [12, 0, 0]
expect dates_given([shared_plate(0), shared_plate(none)], none) == [12, 0, 0]
expect dates_given([shared_plate(0), shared_plate(none)], 0) == [24, 0, 0]
expect dates_given([shared_plate(0), shared_plate(none)], 1) == [12, 8, 0]

test "equal totals share a place, and the next place skips" {
  placed = standings([shared_plate(0), shared_plate(2), shared_plate(3)], none)
  expect placed[..5].map(standing => (standing.rank, standing.is_joint))
    == [(3, false), (4, true), (1, true), (1, true), (4, true)]
  expect standings([], none).all(standing => standing.rank == 1 and standing.is_joint)
}

// This follows README.md's rules for a gift and a place, and shares nothing with gifts.stet. It
// credits each mouthful and each parcel to just one kitchen.
fn check_standings(dishes: [Dish], cook: House, found: [Standing]) {
  var gave = List.filled(12, [0, 0, 0])
  for dish in dishes {
    (kitchen, course) = (dish.declared_by else cook, Int(dish.food.course))
    for stop in dish.stops {
      if stop.place.house != kitchen { gave[kitchen][course] += stop.eaten }
    }

    for parcel in dish.parcels {
      if parcel.house != kitchen { gave[kitchen][course] += parcel.amount }
    }
  }

  most_first = gave.map(figures => figures.sum()).sorted().reversed()
  for house, figures in gave {
    Standing { gift, rank, is_joint } = found[house]
    expect [gift.dates, gift.cooked, gift.bread] == figures
    expect most_first.find(figures.sum()) == rank - 1
    expect is_joint == (most_first.get(rank) == figures.sum())
  }
}

test "on every evening that there is, the standings are the dishes' own, and she ends up 1st" {
  set_time_limit(10m)
  for seed in 1..=seeds.last_seed {
    evening = Evening(seed)
    (cook, declared) =
      (evening.culprit.house, evening.dishes.filter(dish => dish.declared_by is not none))
    check_standings(declared, cook, standings(evening.dishes, none))

    revealed = standings(evening.dishes, cook)
    check_standings(evening.dishes, cook, revealed)
    expect revealed[cook].rank == 1 and not revealed[cook].is_joint
  }
}

test "until she's known, the standings are the same whoever the cook is" (seed: u16) {
  var rng = random.new(seed)
  street = move_in(edit rng)
  by_cook = street.map(cook => {
    var dishes = supper.serve(street, cook, rng), packing = random.new(seed)
    leftovers.send_home(edit dishes, street, edit packing)
    standings(dishes, none)
  })

  expect by_cook.all(found => found == by_cook[0])
}
