// The scenes in order, and how the camera and the clock move between them. A position counts
// scenes, so 2.0 is the middle of the third one and 2.5 is where it gives way to the fourth.
import ../art/shapes { ease, mix }
import ../art/street_plan { house_middle, sill_of, street_length }
import ../rules/clock
import ../rules/households { Household }
import ../rules/inquiry { Findings }
import ../rules/places { House }
import ./camera { Camera, Frame }

// A scene that's `on_foot` is part of one unbroken walk. The camera comes to rest on the others.
pub table Scene   | minute: Int       | on_foot: Bool {
  title           | clock.table_laid  | true
  terms           | clock.sunset - 52 | true
  declarations    | clock.sunset - 28 | true
  waiting         | clock.sunset - 6  | true
  sunset          | clock.sunset      | true
  supper          | clock.supper + 40 | true
  discrepancy     | clock.home_time   | false
  dates_declared  | clock.home_time   | false
  dates_counted   | clock.home_time   | false
  first_lead      | clock.home_time   | false
  ribbons         | clock.home_time   | false
  pots            | clock.home_time   | false
  second_lead     | clock.home_time   | false
  bread           | clock.home_time   | false
  third_lead      | clock.home_time   | false
  fourth_lead     | clock.home_time   | false
  invitation      | clock.home_time   | false
  elimination     | clock.home_time   | false
  loose_ends      | clock.home_time   | false
  finding         | clock.home_time   | false
  accounts        | clock.home_time   | false
  recommendations | clock.home_time   | false
}

// Each false lead is taken up just after the exhibit that clears her.
const lead_scenes: List<Scene> = [:first_lead, :second_lead, :third_lead, :fourth_lead]

pub fn scene_at(position: F64) -> Scene {
  Scene.all[position.round().to_int_clamped(0, Scene.all.size - 1)]
}

// Returns the scenes on either side of a position, and how far it is from one to the other.
fn between(position: F64) -> (Scene, Scene, F64) {
  (scene_at(position.floor()), scene_at(position.floor() + 1.0), position - position.floor())
}

// The clock stands still round the middle of a scene, so that it agrees with the caption.
pub fn minute_at(position: F64) -> F64 {
  (from, to, part) = between(position)
  mix(F64(from.minute), F64(to.minute), ((part - 0.15) / 0.65).clamp(0.0, 1.0))
}

pub fn camera_at(position: F64, frame: Frame, findings: Findings) -> Camera {
  (from, to, part) = between(position)
  travelled = if from.on_foot { part } else { ease(part, 0.28, 0.72) }
  shot(from, frame, findings).toward(shot(to, frame, findings), travelled)
}

// Whose kitchen window is open.
pub fn interviewed(scene: Scene, findings: Findings) -> Household? {
  if scene is :finding | :recommendations { return findings.cook }
  findings.false_leads[try lead_scenes.find(scene)].household
}

// The houses that have been stamped, in order. A stamp lands as its caption comes level.
pub fn cleared_by(position: F64, findings: Findings) -> List<House> {
  // Only the innocent are stamped, and only the false leads while the reader is still guessing.
  claim every house in result {
    findings.is_false_lead(house)
      or (position > F64(Int(Scene.invitation)) + 0.5
        and any other in findings.others { other.household.house == house })
  }

  leads = lead_scenes.count(scene => position > F64(Int(scene)) - 0.12)
  var houses = findings.false_leads[..leads].map(lead => lead.household.house)
  for i, other in findings.others {
    // Those whom the dates clear go one by one, and the rest in the scene after.
    turn = F64(Int(Scene.elimination) + Int(other.course)) - 0.42 + 0.06 * F64(i)
    if position > turn { houses.push(other.household.house) }
  }

  houses
}

fn shot(scene: Scene, frame: Frame, findings: Findings) -> Camera {
  match scene {
    :title => camera.stroll(frame, 250.0)
    :terms => camera.stroll(frame, house_middle(2))
    :declarations => camera.close_up(frame, house_middle(5))
    :waiting => camera.stroll(frame, house_middle(8))
    :sunset => camera.stroll(frame, street_length - 150.0)
    :supper =>
      camera.stroll(frame, house_middle(8)).toward(camera.close_up(frame, house_middle(8)), 0.6)
    :discrepancy => camera.stroll(frame, house_middle(6))
    :finding => camera.at_window(frame, sill_of(findings.cook.house).x)
    :recommendations => camera.stroll(frame, house_middle(findings.cook.house))
    else => {
      lead = interviewed(scene, findings) else return camera.overview(frame)
      camera.close_up(frame, house_middle(lead.house))
    }
  }
}

// Until the ribbons are pulled, the camera and the open window take no notice of who the cook is.
// That goes for every point between two scenes too.
pub proof fn the_script_keeps_the_secret(
  position: F64,
  frame: Frame,
  findings: Findings,
  other: Household,
) {
  require 0.0 <= position < F64(Int(Scene.loose_ends)) - 0.5 and findings.false_leads.size == 4

  spec swapped = Findings { ..findings, cook: other }
  claim identical(camera_at(position, frame, findings), camera_at(position, frame, swapped))
  claim interviewed(scene_at(position), findings) == interviewed(scene_at(position), swapped)

  prove Int(scene_at(position)) <= Int(Scene.loose_ends)
  spec whole = position.floor().to_int_clamped(0, 100)
  prove whole <= Int(Scene.elimination)
  prove position.floor() == F64(whole)
  prove Int(scene_at(position.floor())) <= Int(Scene.loose_ends)
  prove Int(scene_at(position.floor() + 1.0)) <= Int(Scene.loose_ends)
  shot_ignores_the_cook(scene_at(position.floor()), frame, findings, other)
  shot_ignores_the_cook(scene_at(position.floor() + 1.0), frame, findings, other)
}

proof fn shot_ignores_the_cook(scene: Scene, frame: Frame, findings: Findings, other: Household) {
  require Int(scene) <= Int(Scene.loose_ends) and findings.false_leads.size == 4
  claim identical(
    shot(scene, frame, findings),
    shot(scene, frame, Findings { ..findings, cook: other }),
  )
}

expect [scene_at(-3.0), scene_at(0.49), scene_at(0.51)] == [Scene.title, :title, :terms]

test "the sun doesn't set before the report says so" (step: u8) {
  position = F64(step) / 255.0 * (F64(Int(Scene.sunset)) - 0.5)
  expect minute_at(position) < F64(clock.sunset)
}
