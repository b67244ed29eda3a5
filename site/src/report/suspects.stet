// The captions that clear the innocent.
import ../exhibits/specimen { Specimen }
import ../rules/families { Family }
import ../rules/inquiry { Clearance }
import ../rules/menu { Course, Food }
import ../state/case_file
import ../state/progress
import ../story/dossiers { dossier }
import ./notebook { NotebookButton }
import ./wording { cook_of }

table habit(course: Course) -> Str {
  :dates  => "Her dates are"
  :cooked => "Her garnish is"
  :bread  => "Her bread is"
}

pub view FalseLead(lead: Clearance) {
  live family = lead.household.family
  live kind = @family.food(lead.course)
  live account = case_file.tonight.food_account(@kind)

  <h2>{cook_of(lead.household)}</h2>
  <p>{dossier(@family).lead}</p>
  <Habits family={@family}/>
  <p class="alibi">
    "{habit(lead.course)} accounted for, however. {@kind.label}: {@account.declared} declared, "
    "{@account.eaten} eaten, {@account.carried_home} carried home."
  </p>
  <p><b class="verdict">"Cleared."</b> " {dossier(@family).explanation}"</p>
}

pub view Habits(family: Family) {
  <p class="habits">
    for course in Course.all { <Specimen kind={family.food(course)}/> }
  </p>
}

pub view Invitation() {
  live evening = case_file.tonight

  <h2>"The reader is invited to assist"</h2>
  <p>
    "One kitchen is behind all three exhibits. You now have everything that the Inquiry has. Whose is it?"
  </p>
  <div class="choices" role="group" aria-label="Name the cook">
    for household in @evening.households if not case_file.findings.is_false_lead(household.house) {
      <button
        aria-pressed={progress.named == household.house}
        on.click={progress.name(household.house)}
      >
        {cook_of(household)}
      </button>
    }
  </div>
  <NotebookButton label="Read your notebook" opener={:notebook}/>
  <details>
    <summary>"Consult the Inquiry’s notes"</summary>
    <p>"These did not add up:"</p>
    <p class="habits">
      for kind in Food.all if @evening.food_account(kind).surplus() != 0 { <Specimen kind={kind}/> }
    </p>
  </details>
  <p class="aside" role="status">
    if progress.named is some(house) {
      "You have named {@evening.households[house].family.cook}. Read on."
    } else {
      "The answer is below. Choose before you scroll."
    }
  </p>
}

pub view Elimination() {
  <h2>"Five more may go"</h2>
  <p>"They buy the wrong dates."</p>
  <Dismissals course={:dates}/>
  <p>"Three remain. None of them is making eye contact, and all are offering tea."</p>
}

pub view LooseEnds() {
  <h2>"Loose ends"</h2>
  <p>"Two of the three grow the wrong garnish."</p>
  <Dismissals course={:cooked}/>
  <p>"The Inquiry gathers up every ribbon that begins in mid-air, and pulls."</p>
}

view Dismissals(course: Course) {
  <ul class="lines">
    for other in case_file.findings.others if other.course == course key other.household.house {
      <li><b>"{cook_of(other.household)},"</b> " {dossier(other.household.family).dismissal}"</li>
    }
  </ul>
}
