// The captions from the reveal onward.
import ../exhibits/specimen { Specimen }
import ../rules/inquiry
import ../rules/menu { Course }
import ../rules/seeds { Seed }
import ../state/case_file
import ../state/progress
import ./suspects { Habits }
import ./wording { cook_of, listed }

pub view Finding() {
  live evening = case_file.tonight
  live amounts =
    Course.all.map(course => course.counted(@evening.course_account(course).unrecorded))

  <h2>{cook_of(@evening.culprit)}</h2>
  <Habits family={@evening.culprit.family}/>
  <p>
    "Through this window, all evening, came "
    <b>
      "{@evening.unrecorded_count(:dates)} plates, {@evening.unrecorded_count(:cooked)} pots and "
      "{@evening.unrecorded_count(:bread)} baskets"
    </b>
    ", holding " <b>{listed(@amounts)}</b>
    ". She had cooked for all three hundred, in case nobody else brought anything."
  </p>
  <p>"She alone had no alibi. She says it was nothing, really."</p>
  <p class="aside"><ReadersAnswer/></p>
}

view ReadersAnswer() {
  if progress.named is some(house) {
    family = case_file.tonight.households[house].family
    if inquiry.alibi(case_file.tonight, family) is some(course) {
      "You named {family.cook}, but the figures for " <Specimen kind={family.food(course)}/>
      " add up. She is flattered, and has sent you a plate."
    } else {
      "You named her correctly. The Inquiry commends you, and she has sent you a plate."
    }
  } else {
    "You declined to inform on a neighbour. She has sent you a plate."
  }
}

pub view Accounts() {
  live unexplained = Course.all.map(course => {
    account = case_file.tonight.course_account(course)
    course.counted(account.surplus() - account.unrecorded)
  })

  <h2>"The books balance"</h2>
  <p>
    "At her request, the contents of the window have been entered in the accounts as “nothing”."
  </p>
  <ul class="lines">
    for course in Course.all {
      account = case_file.tonight.course_account(course)
      <li>
        "{course.counted(account.declared)} + "
        <b class="verdict">"nothing ({account.unrecorded})"</b> " "
        <span class="unbroken">
          "= {account.eaten} eaten + {account.carried_home} carried home"
        </span>
      </li>
    }
  </ul>
  <p class="remainder">"Still unexplained: " <b>{listed(@unexplained)}</b> "."</p>
}

pub view Recommendations() {
  var wanted: Seed? = seeds.next_seed(case_file.tonight.seed)

  // Tab would bring someone here straight from the question, past the answer.
  live tab_order = if progress.known_cook is none { -1 } else { 0 }

  <h2>"Recommendations"</h2>
  <p>
    "That {case_file.tonight.culprit.family.cook} be thanked, over her objections, and that her "
    "{case_file.tonight.unrecorded_count(:cooked)} pots be returned."
  </p>
  <p>"It is not the custom to return a pot empty. A further inquiry is expected."</p>
  <form class="next-case" on.submit={if @wanted is some(seed) { case_file.open(seed) }}>
    <label>
      "Case number" <input inputmode="numeric" tabindex={@tab_order} value={edit @wanted}/>
    </label>
    <button class="primary" tabindex={@tab_order} disabled={@wanted is none}>
      "Open the case"
    </button>
  </form>
  <p class="aside">
    "There are 9,999 evenings on file, and the next one has a different cook. Ramadan kareem."
  </p>
}
