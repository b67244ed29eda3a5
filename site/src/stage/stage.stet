// The picture that stays put while the report scrolls.
import ../exhibits/exhibit { Exhibit }
import ../state/detour
import ../state/progress
import ../state/viewpoint
import ./backdrop { Backdrop }
import ./gathering { Gathering }
import ./interview { Interview }
import ./layer { Layer }
import ./street { Street }
import ./tableware { Tableware }

pub view Stage() {
  <div id="stage" class.lit={viewpoint.has_sun_set} class.answering={progress.doors_answer}>
    <svg role="img" aria-label="Quince Street, in cut paper">
      <Backdrop/>
      <Layer><Street/><Gathering/></Layer>
    </svg>
    <svg id="tableware" aria-hidden="true"><Layer><Tableware/><Interview/></Layer></svg>
    if detour.current is none { <Exhibit/> }
  </div>
}
