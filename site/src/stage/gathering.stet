// The table, and everyone at it.
import ../art/furniture
import ../art/neighbours { Neighbour, Row }
import ../art/paper
import ../art/street_plan { house_left }
import ../rules/households { Household }
import ../rules/places { house_count }
import ../state/case_file
import ../state/viewpoint
import ./cutout { Cutout }

pub view Gathering() {
  <Crowd row={:standing}/>
  <Crowd row={:far}/>
  for house in 0..house_count {
    <g transform="translate({house_left(house)} 0)">
      <Lanterns/>
      <Cutout art={furniture.trestle(house)}/>
    </g>
  }
  <Crowd row={:near}/>
  <Cutout art={furniture.cat(-52.0, 170.0)}/>
}

view Lanterns() {
  <path class="glow" d={furniture.lantern_glow(46.0)}/>
  <path class="glow" d={furniture.lantern_glow(30.0)}/>
  <Cutout art={furniture.lanterns()}/>
  <path class="lantern-glass" d={furniture.lantern_glass()}/>
}

view Crowd(row: Row) {
  for household in case_file.tonight.households { <Relatives household={household} row={row}/> }
}

view Relatives(household: Household, row: Row) {
  <g transform="translate({house_left(household.house)} 0)">
    for i, neighbour in neighbours.seat(household) if neighbour.row == row key i {
      <Figure neighbour={neighbour}/>
    }
  </g>
}

view Figure(neighbour: Neighbour) {
  <g
    class="neighbour"
    transform="translate({neighbour.at.x} {neighbour.at.y}) scale({neighbour.scale})"
  >
    <Cutout art={neighbour.figure()}/>
    if neighbour.row != :near { <Face/> }
  </g>
}

live expression = neighbours.face(viewpoint.has_sun_set)

view Face() {
  <path d={@expression} fill={paper.ink}/>
}
