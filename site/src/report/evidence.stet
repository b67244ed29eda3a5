// The captions for the three exhibits. Each gives the reader one clue, without saying what it is.
import icons { Icon }
import ../rules/clock { time_text }
import ../rules/menu { Course }
import ../state/case_file
import ./tally { Tally }

pub view DatesDeclared() {
  live account = case_file.tonight.course_account(:dates)

  <h2>"Exhibit A: the dates"</h2>
  <p>
    "The Inquiry has stacked all " <b>{Course.dates.counted(@account.declared)}</b>
    " above the households that declared them. Each was described on the form as “just a few”."
  </p>
  <p>
    "The stones were kept, and show that "
    <b>{@account.eaten}</b>
    " were eaten. {forecast(@account.declared - @account.eaten)}"
  </p>
}

// On about one evening in ninety, the street eats more dates than it declared.
fn forecast(spare: Int) -> Text {
  if spare < 0 {
    return "That is {-spare} more than there were. None should remain."
  }

  if spare == 0 { "None should remain." } else { "Only {spare} should remain." }
}

pub view DatesCounted() {
  <h2>"Rather a lot remains"</h2>
  <p>
    "Every household left with more dates than it came with. The Inquiry has sorted them by kind."
  </p>
  <Tally label="Dates by kind" foods={Course.dates.foods()}/>
  <p class="aside">"One kind adds up. The reader may wish to remember the other."</p>
}

pub view Ribbons() {
  live cooking = case_file.tonight.dishes.filter(
    dish => dish.food.course == :cooked and not dish.is_unrecorded()
  )
  live passes = @cooking.sum(dish => dish.stops.size - 1)

  <h2>"Exhibit B: the cooking"</h2>
  <p>
    "A ribbon has been tied to each of the " <b>"{@cooking.size} cooked dishes"</b>
    " on the form. They changed hands " <b>"{@passes} times"</b>
    ", always towards someone who was looking thin."
  </p>
  <p>"Each ribbon begins at a front door, as a ribbon should."</p>
  <p class="aside"><Icon name={icons.pointer}/>" Tap any dish to follow its journey"</p>
}

pub view Pots() {
  live pots = case_file.tonight.dishes.filter(dish => dish.recipe == :pot)
  live arrivals = @pots.map(pot => time_text(pot.first_stop().minute))

  <h2>"These begin in mid-air"</h2>
  <p>
    "Between {@arrivals[0]} and {@arrivals[@arrivals.size - 1]}, " <b>"{@pots.size} pots"</b>
    " joined the meal without paperwork. Each was handed in by a child. The children have been "
    "interviewed, and are sticky, and will say nothing."
  </p>
  <Tally label="Helpings by garnish" foods={Course.cooked.foods()}/>
  <p class="aside">"All the lids have something in common."</p>
}

pub view Bread() {
  live account = case_file.tonight.course_account(:bread)

  <h2>"Exhibit C: the bread"</h2>
  <p>
    "The bread was asked to line up by household. "
    <b>{Course.bread.counted(@account.surplus())}</b>
    " could give no account of themselves. Several were still warm."
  </p>
  <Tally label="Bread by shape" foods={Course.bread.foods()}/>
  <p class="aside">"Two shapes are free to go."</p>
}
