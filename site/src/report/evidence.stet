// The captions for the three exhibits. Each gives the reader one clue, without saying what it is.
import ../rules/menu { Course }
import ../state/case_file
import ./tally { Tally }

pub view DatesDeclared() {
  live account = case_file.tonight.course_account(:dates)

  <h2>"Exhibit A: the dates"</h2>
  <p>
    "The Inquiry has stacked all " <b>{Course.dates.counted(@account.declared)}</b>
    " above the households that declared them. Each was described on the form as “just a few”."
  </p>
  <p>
    "The stones were kept, and show that "
    <b>{@account.eaten}</b>
    " were eaten. Very little should remain."
  </p>
}

pub view DatesCounted() {
  <h2>"Rather a lot remains"</h2>
  <p>
    "Every household left with more dates than it came with. The Inquiry has sorted them by kind."
  </p>
  <Tally label="Dates by kind" foods={Course.dates.foods()}/>
  <p class="aside">"One kind adds up. The reader may wish to remember the other."</p>
}

pub view Bread() {
  live account = case_file.tonight.course_account(:bread)

  <h2>"Exhibit C: the bread"</h2>
  <p>
    "The bread was asked to line up by household. "
    <b>{Course.bread.counted(@account.surplus())}</b>
    " could give no account of themselves. Several were still warm."
  </p>
  <Tally label="Bread by shape" foods={Course.bread.foods()}/>
  <p class="aside">"Two shapes are free to go."</p>
}
