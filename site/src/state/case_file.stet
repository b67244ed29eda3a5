// The evening that's under investigation. Its seed is in the address, so a link shares it.
import router
import ../rules/evening { Evening }
import ../rules/inquiry
import ../rules/seeds { Seed }
import ../rules/sightings
import ./progress
import ./scrolling

const usual_seed = 1446

pub var times_opened = 0

pub live asked_for: Seed? = read_seed(router.query("seed") else "{usual_seed}")

pub live is_unknown_case = @asked_for is none
pub live tonight = Evening(@asked_for else usual_seed)
pub live findings = inquiry.investigate(@tonight)
pub live all_sightings = sightings.gather(@tonight)

fn read_seed(text: Str) -> Seed? { Seed.of(try text.to_int()) }

// The report starts again from its title, so that the new answer isn't given away.
pub fn open(seed: Seed) {
  @times_opened += 1
  progress.forget(seed)
  scrolling.start_over(seed)
  router.push("?seed={seed}")
}
