// The picture that stays put while the report scrolls.
import ../exhibits/exhibit { Exhibit }
import ../state/calling
import ../state/journey
import ../state/viewpoint
import ./backdrop { Backdrop }
import ./gathering { Gathering }
import ./interview { Interview }
import ./layer { Layer }
import ./street { Street }
import ./tableware { Tableware }

pub view Stage() {
  <div id="stage" class.lit={viewpoint.has_sun_set} class.answering={calling.doors_answer}>
    <svg role="img" aria-label="Quince Street, in cut paper">
      <Backdrop/>
      <Layer><Street/><Gathering/></Layer>
    </svg>
    <svg id="tableware" aria-hidden="true"><Layer><Tableware/><Interview/></Layer></svg>
    if journey.followed is none and calling.house is none { <Exhibit/> }
  </div>
}
