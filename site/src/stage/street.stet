// The street itself: its road, its trees and its twelve houses.
import ../art/daylight
import ../art/houses
import ../art/landscape
import ../art/paper
import ../art/street_plan { house_left }
import ../rules/households { Household }
import ../rules/places { House }
import ../state/case_file
import ../state/detour
import ../state/progress
import ../state/viewpoint
import ./backdrop { Scenery }
import ./cutout { Cutout }
import ./interview { CookAtWindow }

const tree_x = -150.0

pub view Street() {
  for household in case_file.tonight.households {
    <g class="house" transform="translate({house_left(household.house)} 0)">
      <HouseFront household={household}/>
    </g>
  }
  <Scenery sheet={:pavement} outline={landscape.pavement()}/>
  <Scenery sheet={:road} outline={landscape.road()}/>
  <path d={landscape.cobbles()} fill={paper.cream} opacity="0.08"/>
  <Cutout art={landscape.quince_tree(tree_x)}/>
  <text class="street-sign" x={tree_x} y="-103">"QUINCE ST"</text>
}

view HouseFront(household: Household) {
  live is_open = progress.at_window?.house == household.house

  <Cutout art={houses.facade(household.house)}/>
  <Dusk house={household.house}/>
  <text class="door-number" x="96" y="-131">{household.house + 1}</text>
  <path
    class="front-door"
    role="presentation"
    d={houses.doorway()}
    on.click={detour.knock(household.house)}
  />
  <path class="panes" d={houses.panes()}/>
  <path d={houses.glazing_bars()} fill={paper.brown}/>
  if @is_open { <CookAtWindow family={household.family}/> }
  <g class="shutter left" class.open={@is_open}>
    <Cutout art={houses.shutter(household.house, -1.0)}/>
  </g>
  <g class="shutter right" class.open={@is_open}>
    <Cutout art={houses.shutter(household.house, 1.0)}/>
  </g>
  <Cutout art={houses.window_box(household.family.garnish)}/>
}

view Dusk(house: House) {
  live outline = houses.silhouette(house)

  <path d={@outline} fill="#3d1258" fill-opacity={0.42 * daylight.shade(viewpoint.minute)}/>
}
