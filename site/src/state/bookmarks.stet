// Where the reader left each case, for as long as the tab lasts.
import ../rules/seeds { Seed }
import ../story/script { Scene }

// A case with no bookmark, or one that can't be read, starts at its title.
pub fn find(seed: Seed) -> F64 {
  saved = Storage.get(:session, "place/{seed}")?.to_float() else return 0.0
  if 0.0 <= saved < F64(Scene.all.size) - 0.5 { saved } else { 0.0 }
}

pub fn save(seed: Seed, position: F64) {
  // An older bookmark may be further on, so it mustn't outlive a save that fails.
  if not Storage.set(:session, "place/{seed}", "{position}") {
    _ = Storage.set(:session, "place/{seed}", none)
  }
}
