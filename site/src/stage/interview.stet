// Calling at a kitchen window, and stamping the houses that have been cleared.
import ../art/neighbours { Neighbour }
import ../art/paper
import ../art/shapes { polygon, snip }
import ../art/street_plan { house_left, house_middle, sill }
import ../rules/families { Family }
import ../rules/places { House }
import ../state/detour
import ../state/progress
import ../state/reading
import ../story/dossiers { dossier }
import ./cutout { Cutout }
import ./secret_kitchen { SecretKitchen }

// This is drawn in her house's own coordinates, behind its shutters.
pub view CookAtWindow(family: Family) {
  live cook = neighbours.cook(family)

  <clipPath id="above-sill"><rect x="0" y="-400" width="480" height={400.0 + sill.y}/></clipPath>
  <g class="cook" clip-path="url(#above-sill)">
    <g transform="translate({@cook.at.x} {@cook.at.y}) scale({@cook.scale})">
      <Portrait cook={@cook}/>
    </g>
  </g>
}

pub view Portrait(cook: Neighbour) {
  <Cutout art={cook.figure()}/>
  <path d={neighbours.face(true)} fill={paper.ink}/>
  <path d={neighbours.spectacles()} fill={paper.ink}/>
}

pub view Interview() {
  for house in progress.cleared {
    <g transform="translate({house_middle(house)} -408) scale(3.4)"><Stamp/></g>
  }
  if progress.at_window is some(household) {
    // Until the reveal, her window is like anyone's.
    is_exposed = progress.known_cook == household
    if reading.scene != :recommendations or detour.host is not none {
      <path class="offstage" d={offstage(household.house)}/>
    }
    if is_exposed { <SecretKitchen kitchen={household.house}/> }
    <g transform="translate({house_left(household.house) + sill.x} -312)" key={household.house}>
      <Speech words={statement(household.family, is_exposed)}/>
    </g>
  }
}

fn statement(family: Family, is_exposed: Bool) -> Text {
  if is_exposed and reading.scene == :finding {
    "It was nothing, really."
  } else {
    dossier(family).statement
  }
}

// The rest of the street is dimmed during an interview.
fn offstage(house: House) -> Text {
  shapes.ring(house_left(house) + sill.x - 50.0, -170.0, 20000.0, 350.0)
}

pub view Stamp() {
  <g class="stamp">
    <rect x="-38" y="-12" width="76" height="24" rx="2"/>
    <rect class="border" x="-35.5" y="-9.5" width="71" height="19" rx="1"/>
    <text y="4.2">"CLEARED"</text>
  </g>
}

view Speech(words: Str) {
  half = 18.0 + 4.9 * F64(words.char_count())
  outline =
    snip(-half, -24.0, 2.0 * half, 46.0) + polygon([(-44.0, 18.0), (-22.0, 18.0), (-24.0, 48.0)])

  <g class="speech">
    <path class="shadow" d={outline}/>
    <path d={outline} fill={paper.cream}/>
    <text y="6">{words}</text>
  </g>
}
