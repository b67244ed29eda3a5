// A dish and everything that happened to it. Every figure on the page is added up from these.
import ./clock
import ./menu { Food, Recipe }
import ./places { House, Place }

// The dish was set down here, and that household ate this much of it.
pub data Stop { minute: Int, place: Place, eaten: Size }

// A household carried this much of the dish home.
pub data Parcel { house: House, amount: Size }

pub type Dish {
  pub readonly recipe: Recipe,
  pub readonly food: Food,
  pub readonly amount: Size,
  // This is none if nobody declared the dish.
  pub readonly declared_by: House?,
  pub readonly stops: List<Stop>,
  pub readonly parcels: List<Parcel>,
  pub readonly left: Size,
}
  // No food appears in a dish or vanishes from it.
  claim @amount == @stops.sum(stop => stop.eaten) + @parcels.sum(parcel => parcel.amount) + @left
  // Nobody eats before sunset.
  claim every stop in @stops { stop.eaten == 0 or stop.minute >= clock.sunset }
  // A dish is always somewhere, and never in two places at once.
  claim @stops.size > 0
  claim every i in 1..@stops.size { @stops[i - 1].minute < @stops[i].minute }

// What one household ate from a dish, and what it was given to take home.
pub spec fn eaten_at(dish: Dish, house: Int) -> Int {
  dish.stops.sum(stop => if stop.place.house == house { stop.eaten } else { 0 })
}

pub spec fn packed_for(dish: Dish, house: Int) -> Int {
  dish.parcels.sum(parcel => if parcel.house == house { parcel.amount } else { 0 })
}

// Sets a full dish on the table.
pub fn Dish.new(
  recipe: Recipe,
  food: Food,
  amount: Size,
  declared_by: House?,
  minute: Int,
  place: Place,
) -> Dish {
  stops: List<Stop> = [Stop { minute, place, eaten: 0 }]
  Dish { recipe, food, amount, declared_by, stops, parcels: [], left: amount }
}

pub fn Dish.first_stop(self) -> Stop { @stops[0] }
pub fn Dish.last_stop(self) -> Stop { @stops[@stops.size - 1] }
pub fn Dish.is_unrecorded(self) -> Bool { @declared_by is none }
pub fn Dish.eaten(self) -> Int { @stops.sum(stop => stop.eaten) }
pub fn Dish.carried_home(self) -> Int { @parcels.sum(parcel => parcel.amount) }

pub fn Dish.sent_to(self, house: House) -> Int {
  @parcels.sum(parcel => if parcel.house == house { parcel.amount } else { 0 })
}

// Hands the dish on, and returns how much of it is eaten there. That's nothing before sunset, and
// nobody will ever take the last piece.
pub fn Dish.pass(edit self, minute: Int, place: Place, wanted: Size) -> Size {
  require minute > @last_stop().minute
  claim result <= wanted
  claim if minute >= clock.sunset and wanted < old @left { result == wanted }
  claim @stops == old @stops + [Stop { minute, place, eaten: result }]
  claim if old @left > 0 { @left > 0 }

  eaten: Size = if minute < clock.sunset or @left == 0 { 0 } else { min(wanted, @left - 1) }
  @stops.push(Stop { minute, place, eaten })
  @left -= eaten
  eaten
}

// Wraps up some of what's left for a household to carry home.
pub fn Dish.pack(edit self, house: House, amount: Size) {
  require amount <= @left

  @parcels.push(Parcel { house, amount })
  @left -= amount
}
