// What one household declared, ate, gave and carried home.
import fields
import extra/data_table
import ../rules/books { Portion }
import ../rules/clock { time_text }
import ../rules/dishes { Dish }
import ../rules/evening { Evening }
import ../rules/gifts { Rank }
import ../rules/menu { Course }
import ../rules/places { House }
import ../state/case_file
import ../state/detour
import ../state/progress
import ./tally { columns_after }
import ./wording { dish_title, listed }

data Line { course: Text, declared: Int, eaten: Int, home: Int }

Line is fields.Fields

fn line_for(evening: Evening, house: House, course: Course) -> Line {
  account = evening.house_account(house, course)
  Line {
    course: course.many,
    declared: account.declared,
    eaten: account.eaten,
    home: account.carried_home,
  }
}

pub view HouseholdAccount(house: House) {
  live columns = columns_after("course", "Food")
  live lines = Course.all.map(course => line_for(case_file.tonight, house, course))
  live table = data_table.table(@lines, line => line.course, @columns)

  <p class="size">"A household of " <b>{case_file.tonight.households[house].people}</b> "."</p>
  <data_table.Table table={@table} label="The household’s account" cards={false} class="tally"/>
  <Gift house={house}/>
  <h3>"Carried home"</h3>
  <ul class="lines parcels">
    for parcel in books.parcels_of(case_file.tonight.dishes, house) key parcel.dish {
      <li><Parcel parcel={parcel} house={house}/></li>
    }
  </ul>
}

view Gift(house: House) {
  live standing = gifts.standings(case_file.tonight.dishes, progress.known_cook?.house)[house]
  live amounts = Course.all.map(course => course.counted(@standing.gift.of_course(course)))

  <p class="gift">
    "Her kitchen gave the other households " <b>{listed(@amounts)}</b> ". That puts her "
    <b>
      if @standing.is_joint { "joint " }
      "{@standing.rank}{suffix(@standing.rank)}"
    </b>
    " on the street, and she apologises."
  </p>
}

table suffix(rank: Rank) -> Str {
  1    => "st"
  2    => "nd"
  3    => "rd"
  else => "th"
}

view Parcel(parcel: Portion, house: House) {
  dish = case_file.tonight.dishes[parcel.dish]

  <button class="plain" on.click={detour.follow(parcel.dish)}>
    <b>{parcel.food.course.counted(parcel.amount)}</b>
    " ({parcel.food.label}) from "
    <u>{source(dish, house)}</u>
    if dish.declared_by == house { ", " <b class="verdict">"returned"</b> }
    if progress.known_window(dish) is some(hers) { ", which came from {hers.family.cook}’s window" }
  </button>
}

table vessel(course: Course) -> Str {
  :dates  => "plate"
  :cooked => "pot"
  :bread  => "basket"
}

// An unrecorded dish is nobody's own, even at the secret cook's door.
fn source(dish: Dish, house: House) -> Text {
  if dish.is_unrecorded() {
    return "the unrecorded {vessel(dish.food.course)} of {time_text(dish.first_stop().minute)}"
  }

  if dish.declared_by == house {
    "her own {dish.recipe.label}"
  } else {
    dish_title(case_file.tonight, dish)
  }
}
