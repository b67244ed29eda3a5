// The dishes fly up from the table like kites, and each one's ribbon is the way that it went.
import ../art/food
import ../art/ribbons
import ../art/shapes { Point, ease, mix }
import ../art/street_plan
import ../rules/clock
import ../rules/dishes { Dish }
import ../rules/places { House, house_count }
import ../stage/cutout { Cutout }
import ../state/case_file
import ../state/detour
import ./entrance { unfurling }
import ./perches { Perch, halo_radius, halo_rise }
import ./plot { Plot }
import ./routes

pub view Hours(plot: Plot) {
  left = plot.column(0) - plot.column_width() * 1.15
  right = plot.column(house_count - 1) + plot.column_width() / 2.0

  for minute in clock.supper..clock.home_time by 30 {
    y = routes.level(plot, F64(minute))
    <line class="rule" x1={left} x2={right} y1={y} y2={y}/>
    <text class="hour" x={left} y={y - 4.0}>{clock.time_text(minute)}</text>
  }
}

pub view Kites(plot: Plot, flock: [Perch]) {
  live growth = unfurling(2600.0)
  live ceiling = mix(plot.base(), min(plot.top(), perches.highest_foot(plot)), @growth.part)

  for perch in flock key perch.dish {
    dish = case_file.tonight.dishes[perch.dish]
    <g
      class="dish kite"
      role="presentation"
      data-dish={perch.dish}
      fill={ribbons.color(dish)}
      on.click={detour.follow(perch.dish)}
    >
      <Kite plot={plot} dish={dish} perch={perch} ceiling={@ceiling}/>
    </g>
  }
}

view Kite(plot: Plot, dish: Dish, perch: Perch, ceiling: F64) {
  live route = routes.route(plot, dish) + perch.tail()
  live flown = @route.filter(point => point.y >= ceiling)
  live art = food.dish(dish.recipe, dish.food)

  tip = @flown.last() else return

  <Ribbon plot={plot} line={@flown}/>
  for i, stop in dish.stops key i {
    knot = routes.knot(plot, stop)
    if knot.y >= ceiling {
      <circle class="knot" cx={knot.x} cy={knot.y} r={plot.font_size() * 0.19}/>
    }
  }
  if dish.is_unrecorded() {
    <circle cx={@route[0].x} cy={@route[0].y} r={plot.font_size() * 0.7}/>
    <text class="query" x={@route[0].x} y={@route[0].y} dy="0.35em">"?"</text>
  }
  <g class="tip" transform="translate({tip.x} {tip.y}) scale({perches.scale(plot)})">
    <circle class="halo" cy={-halo_rise} r={halo_radius}/>
    <Cutout art={@art}/>
  </g>
}

view Ribbon(plot: Plot, line: [Point]) {
  outline = ribbons.along(line, 1.5 + plot.column_width() * 0.13)

  <path class="ribbon" d={outline}/>
}

// The loose ends are pulled, and all lead to the same place.
pub view LooseEnds(plot: Plot, kitchen: House) {
  live pull = unfurling(3600.0)
  live window = plot.place(street_plan.sill_of(kitchen))

  for ring in 1..=3 {
    <circle
      class="beacon"
      cx={@window.x}
      cy={@window.y}
      r={plot.column_width() * 0.28 * F64(ring) * ease(@pull.part, 0.8, 1.0)}
    />
  }
  for index, dish in case_file.tonight.dishes if dish.is_unrecorded() key index {
    line = routes.way_back(plot, dish, kitchen)
    length = (F64(line.size) * @pull.part).to_int_clamped(0, line.size)
    <g class="loose-end" fill={ribbons.color(dish)}><Ribbon plot={plot} line={line[..length]}/></g>
  }
}
