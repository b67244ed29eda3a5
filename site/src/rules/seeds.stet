// An evening is known by its seed, which the page shows as a case number of up to four digits.
import ./families { Family }

pub const last_seed = 9999

pub type Seed = Int where 1 <= it <= last_seed, "Case numbers run from 1 to 9999."

pub fn next_seed(seed: Seed) -> Seed {
  if seed == last_seed { 1 } else { seed + 1 }
}

// A random draw would sometimes pick the same cook twice running. This takes uneven steps round
// the families instead, and none of them is a whole lap.
pub fn secret_cook(seed: Seed) -> Family { Family.all[(seed * 5 + seed / 12 * 3 + seed / 60) % 12] }

pub proof fn each_seed_changes_the_cook(seed: Seed) {
  claim secret_cook(next_seed(seed)) != secret_cook(seed)
}

test "every family has its turn within forty evenings" {
  cooks = Set.of(List.filled_by(40, i => secret_cook(i + 1)))
  expect cooks.size == 12
}
