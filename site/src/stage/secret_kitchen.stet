// What's found at the secret cook's window. These views are told which kitchen is hers.
import ../art/food
import ../art/ribbons
import ../art/shapes { Point, mix }
import ../art/street_plan { sill_of, spot }
import ../rules/dishes { Dish }
import ../rules/places { House }
import ../state/case_file
import ../state/detour
import ./cutout { Cutout }

const pot_offset = 58.0

pub view SecretKitchen(kitchen: House) {
  live dishes = case_file.tonight.dishes

  for index, dish in @dishes if dish.is_unrecorded() key index {
    <WayOut dish={dish} kitchen={kitchen}/>
  }
  if @dishes.find_where(dish => dish.recipe == :pot) is some(first) {
    <PotOnSill index={first} sill={sill_of(kitchen)} side={-1.0}/>
  }
  if @dishes.find_last_where(dish => dish.recipe == :pot) is some(last) {
    <PotOnSill index={last} sill={sill_of(kitchen)} side={1.0}/>
  }
}

view PotOnSill(index: Size, sill: Point, side: F64) {
  <g
    class="dish"
    role="presentation"
    transform="translate({sill.x + pot_offset * side} {sill.y + 4.0})"
    on.click={detour.follow(index)}
  >
    for wisp in 0..3 {
      <path
        class="steam"
        d="M{wisp * 14 - 14} -62q-9 -12 0 -24t0 -24"
        style.animation-delay="{-0.9 * F64(wisp)}s"
      />
    }
    <Cutout art={food.dish(:pot, case_file.tonight.dishes[index].food)}/>
  </g>
}

// The ribbon from her sill to where a dish was first seen.
pub view WayOut(dish: Dish, kitchen: House) {
  (sill, stop) = (sill_of(kitchen), dish.first_stop())
  to = spot(stop.place)
  side = if to.x < sill.x { -1.0 } else { 1.0 }

  // The ribbons fly at different heights, so that they can be told apart.
  reach = min((to.x - sill.x).abs() * 0.3, 260.0)
  from = Point { x: sill.x + pot_offset * side, y: sill.y - 16.0 }
  level = from.y - reach * F64(stop.place.seat) / 4.0
  leaving = Point { x: from.x + reach * side, y: level }
  arriving = Point { x: mix(from.x, to.x, 0.8), y: level }
  outline = ribbons.along(shapes.curve(from, leaving, arriving, to, 48), 13.0, edge_on: 1.57)

  <path class="shadow" d={outline}/>
  <path class="way-out" d={outline} fill={ribbons.color(dish)}/>
}
