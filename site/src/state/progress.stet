// What the Inquiry has established by the point that the reader has reached.
import ../rules/households { Household }
import ../rules/places { House }
import ../story/script { Scene }
import ./case_file
import ./journey
import ./reading

// A journey goes back in time, to before anyone was suspected.
live is_replay = journey.followed is not none

pub live cleared: List<House> = if @is_replay {
  []
} else {
  script.cleared_by(reading.position, case_file.findings)
}

pub live at_window: Household? = if @is_replay {
  none
} else {
  script.interviewed(reading.scene, case_file.findings)
}

pub live is_solved = Int(reading.scene) >= Int(Scene.loose_ends)

// The reader's own answer.
pub var named: House? = none

// There's no naming someone who has already been cleared.
pub fn name(house: House) {
  if not case_file.findings.is_false_lead(house) { @named = house }
}

task forget_with_the_evening {
  restart on case_file.tonight.seed

  @named = none
}
