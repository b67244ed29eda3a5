// The deduction. It uses only the figures that the reader is shown, and never asks who the cook is.
import ./evening { Evening }
import ./families { Family }
import ./households { Household }
import ./menu { Course, Food }
import ./places { House }

// A household is innocent because its kind of food in this course adds up.
pub data Clearance { household: Household, course: Course }

pub data Findings {
  // These fit two of the three exhibits, so the Inquiry pursues each of them.
  false_leads: List<Clearance>,
  // These are cleared after the reader has had a turn.
  others: List<Clearance>,
  // This is whoever is left.
  cook: Household,
}

pub fn Findings.is_false_lead(self, house: House) -> Bool {
  @false_leads.any(lead => lead.household.house == house)
}

// If none of a family's kind of food is unexplained, the unrecorded dishes weren't theirs.
pub fn is_cleared_by(evening: Evening, family: Family, course: Course) -> Bool {
  evening.food_account(family.food(course)).surplus() == 0
}

// Returns the first exhibit that clears a family, or none if nothing does.
pub fn alibi(evening: Evening, family: Family) -> Course? {
  Course.all.first_where(course => is_cleared_by(evening, family, course))
}

// If one kitchen sent all the unrecorded food, and some in each course, everyone else is cleared.
pub proof fn only_the_cook_has_no_alibi(evening: Evening, cook: Family, suspect: Family) {
  require every food: Food {
    (evening.food_account(food).unrecorded != 0) == (cook.food(food.course) == food)
  }

  claim (alibi(evening, suspect) is none) == (suspect == cook)
}

// Lists the innocent in the order of the exhibits that clear them.
pub fn investigate(evening: Evening) -> Findings {
  var false_leads = List<Clearance>(), others = List<Clearance>()
  for course in Course.all {
    for household in evening.households {
      if alibi(evening, household.family) != course { continue }
      alibis = Course.all.count(each => is_cleared_by(evening, household.family, each))
      edit list = if alibis == 1 { false_leads } else { others }
      list.push(Clearance { household, course })
    }
  }

  cook = evening.households.first_where(household => alibi(evening, household.family) is none)
    else panic("the secret cook's food never adds up")
  Findings { false_leads, others, cook }
}
