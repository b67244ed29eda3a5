// What a cook may be caught doing at the table. None of it adds any food, or names a kind of food.

pub const kindness_count = 36

// This is a position in the list below.
pub type Kindness = Int where 0 <= it < kindness_count

const all: List<Text> = [
  "moving the best piece to someone else’s plate",
  "refilling a glass behind its owner’s back",
  "holding a baby so that its mother could eat",
  "cutting up an old man’s dinner, and denying it",
  "putting her cardigan round a stranger",
  "claiming to prefer the burnt part",
  "swapping her chair for the one that wobbles",
  "pretending to have had some already",
  "laughing at a joke that she had heard last year",
  "taking the blame for a child’s spilt water",
  "saving a place for the bus driver",
  "wedging a table leg with her own purse",
  "telling a nervous cook that it needed nothing",
  "asking for a recipe that she had invented",
  "sitting in the draught on purpose",
  "losing an argument about who should go first",
  "introducing the new lodger to everyone, twice",
  "passing notes to a neighbour who is hard of hearing",
  "blowing on a toddler’s spoon",
  "sewing on a button, with the owner still eating",
  "admiring every photograph of a grandchild",
  "hiding a bus fare under a student’s napkin",
  "letting a small boy explain dinosaurs",
  "making room on a bench that was already full",
  "lending her spectacles, and eating by guesswork",
  "calling a teenager’s first fast a triumph",
  "serving the shy one before he could decline",
  "keeping a plate warm for the night nurse",
  "going without a fork, and saying that she had one",
  "steadying an elbow that had not asked",
  "remembering a widower’s anniversary",
  "reconciling two brothers over the salt",
  "keeping still for a child asleep on her arm",
  "slipping the cat something, on compassionate grounds",
  "tilting the lantern towards someone else’s plate",
  "taking seconds of the dish that nobody had touched",
]

pub fn words(kindness: Kindness) -> Str { all[kindness] }

expect all.size == kindness_count and Set.of(all).size == kindness_count
