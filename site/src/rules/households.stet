// Who lives where tonight, how hungry they are, and what they bring.
import random { Rng }
import ./families { Family }
import ./menu { Course }
import ./places { House, house_count }

pub const neighbour_count = 300

pub data Amounts { dates: Size, cooked: Size, bread: Size }

pub fn Amounts.of_course(self, course: Course) -> edit Size {
  match course {
    :dates => @dates
    :cooked => @cooked
    :bread => @bread
  }
}

// The claims read amounts through this too, so they wouldn't notice a slip in it.
expect Course.all.map(course => Amounts { dates: 1, cooked: 2, bread: 3 }.of_course(course))
  == [1, 2, 3]

pub data Household {
  key house: House,
  family: Family,
  people: Size,
  // What it takes to make every one of them full.
  appetite: Amounts,
  brings: Amounts,
}

// Twelve different families, listed in the order of their doors.
pub spec fn is_street(households: [Household]) -> Bool {
  households.size == house_count
    and (every i, household in households { household.house == i })
    and every j in 0..households.size {
      every i in 0..j { households[i].family != households[j].family }
    }
}

// Being full takes at least a date, a helping and half a loaf each.
pub spec fn is_a_meal(amounts: Amounts, people: Int) -> Bool {
  amounts.dates >= people and amounts.cooked >= people and 2 * amounts.bread >= people
}

pub fn move_in(edit rng: Rng) -> List<Household> {
  claim is_street(result)
  claim result.sum(household => household.people) == 300
  claim every household in result { is_a_meal(household.appetite, household.people) }

  var families = Family.all.map(family => family)
  rng.shuffle(edit families)
  sizes = household_sizes(edit rng)

  var households = List<Household>()
  for house in 0..house_count {
    invariant households.size == house
    invariant every i, household in households { household.family == families[i] }

    people = sizes[house]
    households.push(Household {
      house,
      family: families[house],
      people,
      appetite: appetite_of(people, edit rng),
      brings: contribution_of(people, edit rng),
    })
  }

  households
}

// Each household that's larger than average is paired with one that's as much smaller.
fn household_sizes(edit rng: Rng) -> List<Size> {
  claim result.size == house_count and result.sum() == neighbour_count

  average = neighbour_count / house_count
  var sizes = List<Size>()
  for pair in 0..house_count / 2 {
    invariant sizes.sum() == 2 * average * pair

    cousins = rng.between(0, 4)
    sizes.push(average + cousins)
    sizes.push(average - cousins)
  }

  rng.shuffle(edit sizes)
  sizes
}

// By custom, dates are eaten in odd numbers.
fn appetite_of(people: Size, edit rng: Rng) -> Amounts {
  claim is_a_meal(result, people)

  var appetite = Amounts { dates: 0, cooked: 0, bread: people.ceil_div(2) }
  for _ in 0..people {
    appetite.dates += if rng.chance(0.4) { 3 } else { 1 }
    appetite.cooked += rng.between(1, 3)
  }

  appetite
}

// There are always enough dates for a household to break its own fast.
fn contribution_of(people: Size, edit rng: Rng) -> Amounts {
  Amounts {
    dates: people + rng.between(10, 45),
    cooked: people + rng.between(12, 28),
    bread: rng.between(7, 14),
  }
}
