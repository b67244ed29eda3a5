// Phrases that several captions use.
import ../rules/dishes { Dish }
import ../rules/evening { Evening }
import ../rules/households { Household }
import ../rules/places { door }

// Joins items as in "a, b and c".
pub fn listed(items: [Text]) -> Text {
  List.filled_by(items.size, i => separator(i, items.size) + items[i]).join("")
}

// What goes before an item in such a list.
pub fn separator(index: Size, count: Size) -> Text {
  if index == 0 { return "" }
  if index == count - 1 { " and " } else { ", " }
}

pub fn cook_of(household: Household) -> Text { "{household.family.cook}, {door(household.house)}" }

expect listed(["tea"]) == "tea"
expect listed(["tea", "dates", "bread"]) == "tea, dates and bread"

pub fn dish_title(evening: Evening, dish: Dish) -> Text {
  house = dish.declared_by else return "An unrecorded {dish.recipe.label}"
  "{evening.households[house].family.cook}’s {dish.recipe.label}"
}
