// What each kitchen gave the rest of the street, and where that places it.
import ./dishes { Dish, eaten_at, packed_for }
import ./households { Amounts }
import ./menu { Course }
import ./places { House, house_count }

pub type Rank = Int where 1 <= it <= house_count

pub data Standing { gift: Amounts, rank: Rank, is_joint: Bool }

spec fn is_from_kitchen(dish: Dish, house: Int, known_cook: House?) -> Bool {
  match dish.declared_by {
    some(maker) => maker == house
    none => known_cook is some(cook) and cook == house
  }
}

// This is worked out from the other end: all that left her dishes, less her own household's share.
spec fn total_given(dishes: [Dish], house: Int, course: Course, known_cook: House?) -> Int {
  dishes.sum(dish => if dish.food.course == course and is_from_kitchen(dish, house, known_cook) {
    dish.amount - dish.left - eaten_at(dish, house) - packed_for(dish, house)
  } else {
    0
  })
}

spec fn size_of(standing: Standing) -> Int {
  standing.gift.dates + standing.gift.cooked + standing.gift.bread
}

// Every kitchen's standing, in the order of the doors. An unrecorded dish is nobody's gift until
// its cook is known.
pub fn standings(dishes: [Dish], known_cook: House?) -> List<Standing> {
  claim result.size == house_count
  claim every house, standing in result {
    every course: Course {
      standing.gift.of_course(course) == total_given(dishes, house, course, known_cook)
    }
  }

  claim every standing in result {
    standing.rank == 1 + result.count(other => size_of(other) > size_of(standing))
      and standing.is_joint == (result.count(other => size_of(other) == size_of(standing)) > 1)
  }

  // Nobody is placed behind, or level with, someone who gave less.
  claim every one in result {
    every other in result { (one.rank < other.rank) == (size_of(one) > size_of(other)) }
  }

  gifts = List.filled_by(house_count, house => Amounts {
    dates: given(dishes, house, :dates, known_cook),
    cooked: given(dishes, house, :cooked, known_cook),
    bread: given(dishes, house, :bread, known_cook),
  })

  gifts.map(gift => Standing {
    gift,
    rank: 1 + gifts.count(other => total(other) > total(gift)),
    is_joint: gifts.count(other => total(other) == total(gift)) > 1,
  })
}

fn total(gift: Amounts) -> Int { gift.dates + gift.cooked + gift.bread }

fn given(dishes: [Dish], house: House, course: Course, known_cook: House?) -> Size {
  claim result == total_given(dishes, house, course, known_cook)

  dishes.sum(dish => {
    maker = if dish.is_unrecorded() { known_cook } else { dish.declared_by }
    if dish.food.course == course and maker == house { taken_by_others(dish, house) } else { 0 }
  })
}

fn taken_by_others(dish: Dish, house: House) -> Int {
  claim result == dish.amount - dish.left - eaten_at(dish, house) - packed_for(dish, house)

  dish.stops.sum(stop => if stop.place.house == house { 0 } else { stop.eaten })
    + dish.parcels.sum(parcel => if parcel.house == house { 0 } else { parcel.amount })
}

// While the cook is unknown, the figures and the places go by the declared dishes and nothing else.
pub proof fn the_gifts_keep_the_secret(dishes: [Dish], declared: [Dish]) {
  require identical(declared, dishes.filter(dish => dish.declared_by is not none))
  claim if standings(dishes, none) returns shown {
    if standings(declared, none) returns without_pots { shown == without_pots }
  }

  // The places follow from the figures, so it's enough that those are the same.
  prove every house in 0..house_count {
    every course: Course {
      total_given(dishes, house, course, none) == total_given(declared, house, course, none)
    }
  }
}
