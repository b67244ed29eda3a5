// The deduction. It uses only the figures that the reader is shown, and never asks who the cook is.
import ./evening { Evening }
import ./families { Family }
import ./households { Household }
import ./menu { Course, Food }
import ./places { House }

// A household is innocent because its kind of food in this course adds up.
pub data Clearance { household: Household, course: Course }

pub data Findings {
  // These fit two of the three exhibits, so the Inquiry pursues each of them.
  false_leads: List<Clearance>,
  // These are cleared after the reader has had a turn.
  others: List<Clearance>,
  // This is whoever is left.
  cook: Household,
}

pub fn Findings.is_false_lead(self, house: House) -> Bool {
  @false_leads.any(lead => lead.household.house == house)
}

// If none of a family's kind of food is unexplained, the unrecorded dishes weren't theirs.
pub fn is_cleared_by(evening: Evening, family: Family, course: Course) -> Bool {
  claim result == (family.food(course) != evening.culprit.family.food(course))

  evening.food_account(family.food(course)).surplus() == 0
}

// How many exhibits go by before two kitchens can be told apart.
spec fn first_difference(a: Family, b: Family) -> Int {
  if a.dates != b.dates { return 0 }
  if a.garnish != b.garnish { return 1 }
  if a.bread != b.bread { 2 } else { 3 }
}

// Returns the first exhibit that clears a family, or none if nothing does.
pub fn alibi(evening: Evening, family: Family) -> Course? {
  claim (result is none) == (family == evening.culprit.family)
  claim if result is some(course) {
    Int(course) == first_difference(family, evening.culprit.family)
  }

  Course.all.first_where(course => is_cleared_by(evening, family, course))
}

// On any evening, a line of the reader's tables adds up unless it's the secret cook's food.
pub proof fn only_her_lines_fail_to_add_up(evening: Evening, food: Food) {
  claim if evening.food_account(food) returns line {
    (line.declared != line.eaten + line.carried_home)
      == (evening.culprit.family.food(food.course) == food)
  }
}

// The household is on the street, and its food in that course isn't the secret cook's.
spec fn is_sound(cleared: Clearance, evening: Evening) -> Bool {
  evening.households.has(cleared.household)
    and cleared.household.family.food(cleared.course) != evening.culprit.family.food(cleared.course)
}

spec fn lists(clearances: [Clearance], household: Household) -> Bool {
  any cleared in clearances { cleared.household == household }
}

// Lists the innocent in the order of the exhibits that clear them.
pub fn investigate(evening: Evening) -> Findings {
  claim result.cook == evening.culprit

  // The reader may name anyone who isn't a false lead, so the right answer is always on offer.
  claim not result.is_false_lead(evening.culprit.house)

  // The cook is never cleared, and no innocent household is left under suspicion.
  claim every cleared in result.false_leads + result.others { is_sound(cleared, evening) }
  claim every household in evening.households {
    household == evening.culprit
      or lists(result.false_leads, household)
      or lists(result.others, household)
  }

  var false_leads = List<Clearance>(), others = List<Clearance>()
  for shown, course in Course.all {
    invariant every household in evening.households {
      if first_difference(household.family, evening.culprit.family) < shown {
        lists(false_leads, household) or lists(others, household)
      }
    }

    for visited, household in evening.households {
      invariant every house, each in evening.households {
        if first_difference(each.family, evening.culprit.family)
            < shown + (if house < visited { 1 } else { 0 }) {
          lists(false_leads, each) or lists(others, each)
        }
      }

      if alibi(evening, household.family) != course { continue }
      alibis = Course.all.count(each => is_cleared_by(evening, household.family, each))
      edit list = if alibis == 1 { false_leads } else { others }
      list.push(Clearance { household, course })
    }
  }

  cook = evening.households.first_where(household => alibi(evening, household.family) is none)
    else panic("the secret cook's food never adds up")
  Findings { false_leads, others, cook }
}
