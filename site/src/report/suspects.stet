// The captions that clear the innocent.
import ../exhibits/specimen { Specimen }
import ../rules/families { Family }
import ../rules/inquiry { Clearance }
import ../rules/menu { Course }
import ../state/case_file
import ../story/dossiers { dossier }
import ./wording { cook_of }

table habit(course: Course) -> Str {
  :dates  => "Her dates are"
  :cooked => "Her garnish is"
  :bread  => "Her bread is"
}

pub view FalseLead(lead: Clearance) {
  live family = lead.household.family
  live kind = @family.food(lead.course)
  live account = case_file.tonight.food_account(@kind)

  <h2>{cook_of(lead.household)}</h2>
  <p>{dossier(@family).lead}</p>
  <Habits family={@family}/>
  <p class="alibi">
    "{habit(lead.course)} accounted for, however. {@kind.label}: {@account.declared} declared, "
    "{@account.eaten} eaten, {@account.carried_home} carried home."
  </p>
  <p><b class="verdict">"Cleared."</b> " {dossier(@family).explanation}"</p>
}

pub view Habits(family: Family) {
  <p class="habits">
    for course in Course.all { <Specimen kind={family.food(course)}/> }
  </p>
}
