// The chart that hangs in the sky for each scene.
import ../art/shapes { Point, ease }
import ../rules/menu { Course, Food }
import ../state/case_file
import ../state/detour
import ../state/progress
import ../state/reading
import ../state/viewpoint
import ../story/camera
import ./balances { Balances }
import ./lineup { Lineup }
import ./perches { Perch }
import ./plot { Plot }
import ./ribbon_chart { Hours, Kites, LooseEnds }
import ./specimen { Specimen }
import ./stacks { Stacks }

live sky = Plot { frame: viewpoint.frame }

pub view Exhibit() {
  match reading.scene {
    :dates_declared | :dates_counted => <Dates shows_home={reading.scene == :dates_counted}/>
    :ribbons | :pots => <Cooking shows_pots={reading.scene == :pots}/>
    :bread => <Bread/>
    :invitation | :elimination => <Suspects/>
    :loose_ends => <Convergence/>
    :accounts => <Accounts/>
    else => {}
  }
}

view Dates(shows_home: Bool) {
  <Chart
    title="Exhibit A: every date"
    note={if shows_home { "Left, declared. Right, carried home." } else { "As declared." }}
    foods={Course.dates.foods()}
  >
    <Stacks plot={@sky} course={:dates} shows_home={shows_home}/>
  </Chart>
}

view Cooking(shows_pots: Bool) {
  live pots: List<Perch> = if shows_pots {
    perches.of_pots(@sky, case_file.tonight.dishes)
  } else {
    []
  }

  live declared = perches.of_declared_cooking(@sky, case_file.tonight.dishes, @pots)

  <Chart
    title="Exhibit B: the movements of the cooking"
    note="Each knot is a pair of hands."
    foods={Course.cooked.foods()}
  >
    <Hours plot={@sky}/>
    <g class="declared-kites" class.faded={shows_pots}>
      <Kites plot={@sky} flock={@declared}/>
    </g>
    if shows_pots {
      <Kites plot={@sky} flock={@pots}/>
    }
  </Chart>
}

view Bread() {
  <Chart
    title="Exhibit C: every loaf"
    note="Left, declared. Right, carried home."
    foods={Course.bread.foods()}
  >
    <Stacks plot={@sky} course={:bread} shows_home={true}/>
  </Chart>
}

view Suspects() {
  <Chart title="The twelve kitchens" note="And their habits." foods={Food.all}>
    <Lineup plot={@sky}/>
  </Chart>
}

view Convergence() {
  live unrecorded = perches.of_unrecorded(@sky, case_file.tonight.dishes)

  <Chart title="Exhibit B, continued" note="Every unrecorded dish, traced back.">
    <Hours plot={@sky}/>
    if progress.known_cook is some(cook) { <LooseEnds plot={@sky} kitchen={cook.house}/> }
    <g class="traced">
      <Kites plot={@sky} flock={@unrecorded}/>
    </g>
  </Chart>
}

view Accounts() {
  <Chart title="The final accounts" note="What came to the table, weighed against what left it.">
    if progress.known_cook is some(cook) { <Balances plot={@sky} secret_cook={cook.family}/> }
  </Chart>
}

// A chart is laid out for the overview. It stays pinned above its houses as the camera leaves.
view Chart(title: Str, note: Str, foods: List<Food> = [], children: view()) {
  live zoom = camera.overview(viewpoint.frame).pixel / viewpoint.seen_from.pixel
  live laid_out_at = @sky.place(Point { x: 0.0, y: 0.0 })
  live now_at = viewpoint.seen_from.project(viewpoint.frame, Point { x: 0.0, y: 0.0 })

  <figure id="exhibit" style.opacity={1.0 - ease(@zoom, 1.0, 1.8)}>
    <svg role="img" aria-label={title} font-size={@sky.font_size()}>
      <g transform="translate({@now_at.x - @laid_out_at.x * @zoom} {@now_at.y - @laid_out_at.y * @zoom}) scale({@zoom})">
        <HouseLabels/>
        children()
      </g>
    </svg>
    <figcaption>
      <b>{title}</b>
      <span>{note}</span>
      for kind in foods { <Specimen kind={kind}/> }
    </figcaption>
  </figure>
}

view HouseLabels() {
  y = @sky.frame.height - if @sky.frame.layout == :small { 5.0 } else { 25.0 }

  // A number takes the taps on its column's stretch of the road, which is below every dish.
  (top, width) = (@sky.place(Point { x: 0.0, y: 150.0 }).y, @sky.column_width())

  for household in case_file.tonight.households {
    x = @sky.column(household.house)
    <g class="house-label" role="presentation" on.click={detour.knock(household.house)}>
      <rect
        x={x - width / 2.0}
        y={top}
        width={width}
        height={@sky.frame.height - top - 1.0}
        rx="3"
      />
      <text class="figure" x={x} y={y}>{household.house + 1}</text>
      if not @sky.is_cramped() {
        <text class="surname" x={x} y={@sky.frame.height - 9.0}>{household.family.surname}</text>
      }
    </g>
  }
}
