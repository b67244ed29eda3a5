// The dishes on the table and in people's hands, at the minute that the stage is showing.
import ../art/food
import ../art/neighbours
import ../art/ribbons
import ../art/shapes { Point, ease, xy }
import ../art/street_plan { far_edge, house_left, spot }
import ../rules/clock
import ../rules/dishes { Dish }
import ../rules/fullness { fullness_at }
import ../rules/menu { Course }
import ../rules/places { House, Place, house_count }
import ../state/case_file
import ../state/detour
import ../state/journey
import ../state/progress
import ../state/viewpoint
import ../story/passing
import ./cutout { Cutout }
import ./secret_kitchen { WayOut }

const items_per_tub = 7

live is_packing = viewpoint.whole_minute >= clock.packing
live ribbon_opacity = 1.0 - ease(viewpoint.minute, F64(clock.last_call), F64(clock.packing))

pub view Tableware() {
  if journey.dish is some(followed) {
    if progress.known_window(followed) is some(hers) {
      <WayOut dish={followed} kitchen={hers.house}/>
    }
    <Trail dish={followed} length={F64(followed.stops.size)}/>
  } else if @is_packing {
    for house in 0..house_count { <Tubs house={house}/> }
  } else {
    <g fill-opacity={@ribbon_opacity}>
      for index, dish in case_file.tonight.dishes if dish.food.course == :cooked key index {
        <Trail dish={dish} length={1.6}/>
      }
    </g>
  }
  for index, dish in case_file.tonight.dishes key index { <DishOnTable dish={dish} index={index}/> }
}

view Trail(dish: Dish, length: F64) {
  live travelled = passing.progress_at(dish, viewpoint.minute) else 0.0
  live outline = ribbons.along(passing.trail(dish, @travelled, length), 16.0, edge_on: 0.8)

  <path class="trail" d={@outline} fill={ribbons.color(dish)}/>
}

// Dishes are for the pointer. The register is the keyboard's way to the same journeys.
view DishOnTable(dish: Dish, index: Size) {
  live at =
    passing.progress_at(dish, viewpoint.minute).map(travelled => passing.position(dish, travelled))
  live fullness = fullness_at(dish, viewpoint.whole_minute)
  live art = food.dish(dish.recipe, dish.food, fullness: @fullness)

  if @at is some(at) {
    if at.y < far_edge {
      for i, place in street_plan.places_beside(at.x) key i { <Arm place={place} dish_at={at}/> }
    }
    <g
      class="dish"
      role="presentation"
      class.followed={detour.followed == index}
      on.click={detour.follow(index)}
      data-dish={index}
      data-fullness={@fullness}
      transform="translate({at.x} {at.y}) scale(1.12)"
    >
      <circle class="halo" cy="-20" r="32"/>
      <Cutout art={@art}/>
    </g>
  }
}

view Arm(place: Place, dish_at: Point) {
  live owner = neighbours.seat(case_file.tonight.households[place.house])[place.seat]

  side = if dish_at.x > spot(place).x { 1.0 } else { -1.0 }
  shoulder = spot(place).x + 14.0 * side
  hand = dish_at.x - 14.0 * side

  <path
    class="arm"
    d="M{xy(shoulder, 28.0)}Q{xy(hand, 28.0)} {xy(hand, dish_at.y)}"
    stroke={@owner.coat}
  />
  <circle cx={hand} cy={dish_at.y} r="7" fill={@owner.skin}/>
}

view Tubs(house: House) {
  live items = Course.all.sum(course => case_file.tonight.house_account(house, course).carried_home)

  <g transform="translate({house_left(house)} 240)">
    <g class="tubs"><Cutout art={food.tub_tower(@items.ceil_div(items_per_tub))}/></g>
  </g>
}
