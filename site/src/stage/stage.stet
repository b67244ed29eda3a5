// The picture that stays put while the report scrolls.
import ./backdrop { Backdrop }
import ./layer { Layer }
import ./street { Street }

pub view Stage() {
  <div id="stage">
    <svg role="img" aria-label="Quince Street, in cut paper">
      <Backdrop/>
      <Layer><Street/></Layer>
    </svg>
  </div>
}
