// The reader's place in each case, for as long as the tab lasts.
import ../rules/seeds { Seed }
import ../story/script { Scene }

// These are kept here as well as in the tab's storage, which may refuse them.
var places = Map<Seed, F64>()

// A case is at its title until its bookmark has been loaded.
pub fn place_in(seed: Seed) -> F64 { @places.get(seed) else 0.0 }

pub fn load(seed: Seed) {
  if not @places.has(seed) { @places[seed] = stored_place(seed) }
}

pub fn unload_all() { @places.clear() }

// A case with no bookmark, or one that can't be read, starts at its title.
fn stored_place(seed: Seed) -> F64 {
  saved = Storage.get(:session, "place/{seed}")?.to_float() else return 0.0
  if 0.0 <= saved < F64(Scene.all.size) - 0.5 { saved } else { 0.0 }
}

pub fn save(seed: Seed, place: F64) {
  @places[seed] = place

  // An older bookmark may be further on, so it mustn't outlive a save that fails.
  if not Storage.set(:session, "place/{seed}", "{place}") {
    _ = Storage.set(:session, "place/{seed}", none)
  }
}
