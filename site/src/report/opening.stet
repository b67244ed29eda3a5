// The captions for the walk along the street, up to the moment when something is noticed.
import icons { Icon }
import ../rules/books
import ../rules/clock { time_text }
import ../rules/menu { Course }
import ../state/case_file
import ./wording { listed }

pub view Title() {
  <p class="kicker">"Quince Street Iftar Committee · Case {case_file.tonight.seed}"</p>
  <h1>"An Inquiry " <i>"into the"</i> " Leftovers"</h1>
  if case_file.is_unknown_case {
    <p class="aside" role="alert">
      "There is no such case. They run from 1 to 9999, so here is another."
    </p>
  }
  <p class="standfirst">
    "Three hundred neighbours broke their fast at one table, ate until they were full, and carried "
    "home more food than they had brought. Somebody is responsible."
  </p>
  <p class="aside"><Icon name={icons.arrow_down}/>" Scroll to hear the evidence"</p>
}

pub view Terms() {
  <h2>"Terms of reference"</h2>
  <p>
    "Once each Ramadan, Quince Street carries its tables outside and pushes them together. It has "
    "twelve households, a word that it takes to include cousins."
  </p>
  <p>
    "This year the Committee resolved to count everything, so that there would be less left over. "
    "The Inquiry was appointed the next morning."
  </p>
}

pub view Declarations() {
  live totals =
    Course.all.map(course => course.counted(case_file.tonight.course_account(course).declared))

  <h2>"The declarations"</h2>
  <p>
    "The street signed for " <b>{listed(@totals)}</b> ". Everyone apologised that it was so little."
  </p>
  <p>
    "These are people of habit. Each kitchen buys " <b>"one kind of date"</b> ", cooks with "
    <b>"one garnish"</b> " from its window box, and bakes " <b>"one shape of bread"</b>
    ". None would be seen with another."
  </p>
  <p class="aside"><Icon name={icons.pointer}/>" Tap any dish to follow its journey"</p>
}

pub view Waiting() {
  live eaten = books.eaten_by(case_file.tonight.dishes, clock.sunset - 1)

  <h2>"Nothing happens"</h2>
  <p>
    "Three hundred people who have not eaten since dawn sit within reach of the sambuus and "
    "discuss parking. A child asks the time, and is told that it is the same time."
  </p>
  <p>
    "Items eaten before sunset: " <b>{@eaten}</b> ". This is the only figure that nobody disputes."
  </p>
}

pub view Sunset() {
  live eaten = books.eaten_by(case_file.tonight.dishes, clock.sunset)

  <h2>"Sunset, {time_text(clock.sunset)}"</h2>
  <p>
    "The call to prayer comes over the roofs. " <b>{Course.dates.counted(@eaten)}</b>
    " are eaten, most of them after being offered to someone else first."
  </p>
  <p>"The street goes to pray. The Inquiry has no criticism of this part of the evening."</p>
}

pub view Supper() {
  <h2>"Control is lost"</h2>
  <p>
    "From {time_text(clock.supper)} the dishes begin to move. Witnesses who said “No, really, I "
    "couldn’t” are found to have been able to."
  </p>
  <p>"By {time_text(clock.home_time)} every neighbour is full. Each was asked three times."</p>
}

pub view Discrepancy() {
  <h2>"The discrepancy"</h2>
  <p>"The leftovers are wrapped up and counted. They are then counted again."</p>
  <ul class="totals">
    for course in Course.all {
      account = case_file.tonight.course_account(course)
      <li>
        <span>"{course.counted(account.declared)} came."</span>
        " "
        <b>"{account.carried_home.with_commas()} went home."</b>
      </li>
    }
  </ul>
  <p>
    "The Inquiry has taken advice, and is told that dinner does not normally work in this direction."
  </p>
  <p class="aside"><Icon name={icons.pointer}/>" Tap any front door to make inquiries"</p>
}
