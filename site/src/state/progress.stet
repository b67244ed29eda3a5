// What the Inquiry has established by the point that the reader has reached.
import storage
import ../rules/dishes { Dish }
import ../rules/households { Household }
import ../rules/places { House }
import ../rules/seeds { Seed }
import ../story/script { Scene }
import ./case_file
import ./detour
import ./reading

// A journey goes back in time, to before anyone was suspected.
live is_replay = detour.followed is not none

pub live cleared: List<House> = if @is_replay {
  []
} else {
  script.cleared_by(reading.position, case_file.findings)
}

pub live at_window: Household? = if @is_replay {
  none
} else {
  detour.host else script.interviewed(reading.scene, case_file.findings)
}

pub live doors_answer = Int(reading.scene) >= Int(Scene.discrepancy)

// The secret cook, once she has been revealed. Anything that could point to her gets her from here,
// and so has nobody to point to before that. There are two exceptions. The closing captions, in
// report/conclusions.stet, are always on the page, below the reveal. And story/script.stet, which
// aims the camera and opens her window, has a proof that it keeps the secret.
pub live known_cook: Household? = if Int(reading.scene) >= Int(Scene.loose_ends) {
  case_file.tonight.culprit
} else {
  none
}

// Whose window an unrecorded dish came through, once that's known.
pub fn known_window(dish: Dish) -> Household? {
  if dish.is_unrecorded() { @known_cook } else { none }
}

// The reader's own answers, which last as long as the tab does.
live answers = storage.slot("answers", Map<Seed, House>(), area: :session, shows_notice: false)

pub live named: House? = @answers.value.get(case_file.tonight.seed)

// There's no naming a false lead, who has already been cleared.
pub fn name(house: House) {
  seed = case_file.tonight.seed
  if not case_file.findings.is_false_lead(house) { @answers.change(it => it[seed] = house) }
}

// The doors that the reader has called at, which last as the answers do.
live calls = storage.slot("calls", Map<Seed, List<House>>(), area: :session, shows_notice: false)

pub live called_at: List<House> = @calls.value.get(case_file.tonight.seed) else []

pub fn note_call(house: House) {
  seed = case_file.tonight.seed
  if not @called_at.has(house) { @calls.change(it => it.get_or_insert(seed, []).push(house)) }
}

pub fn forget(seed: Seed) {
  _ = @answers.change(it => it.swap_remove(seed))
  _ = @calls.change(it => it.swap_remove(seed))
}
