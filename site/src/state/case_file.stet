// The evening that's under investigation. Its seed is in the address, so a link shares it.
import router
import ../rules/evening { Evening }
import ../rules/inquiry
import ../rules/seeds { Seed }

const usual_seed = 1448

live asked_for: Seed? = read_seed(router.query("seed") else "{usual_seed}")

pub live is_unknown_case = @asked_for is none
pub live tonight = Evening(@asked_for else usual_seed)
pub live findings = inquiry.investigate(@tonight)

fn read_seed(text: Str) -> Seed? { Seed.of(try text.to_int()) }
