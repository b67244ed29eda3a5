// The card that takes the report's place during a call.
import icons { Icon }
import ../rules/households { Household }
import ../rules/places { House, door }
import ../state/detour
import ./cards { Card }
import ./household_account { HouseholdAccount }
import ./notebook { NotebookButton }
import ./statement { Statement }
import ./wording { cook_of }

pub view CallCard(household: Household) {
  task start_at_the_top {
    restart on household.house

    Window.scroll(Card.call.list_id, 0, 0)
  }

  <aside id="call" class="caption" aria-label="A call on a household" tabindex="-1">
    <h2 aria-live="polite">{cook_of(household)}</h2>
    <div
      id={Card.call.list_id}
      class="scrolling"
      role="region"
      aria-label="Account and statement"
      tabindex="0"
      autofocus
    >
      <HouseholdAccount house={household.house}/>
      <Statement house={household.house}/>
    </div>
    <div class="ways-on">
      if House.of(household.house - 1) is some(before) {
        <button
          class="before"
          aria-label="Next door, {door(before)}"
          on.click={detour.knock(before)}
        >
          <Icon name={icons.arrow_left}/>{door(before)}
        </button>
      }
      <NotebookButton label="Notebook"/>
      if House.of(household.house + 1) is some(after) {
        <button class="after" aria-label="Next door, {door(after)}" on.click={detour.knock(after)}>
          {door(after)}<Icon name={icons.arrow_right}/>
        </button>
      }
      <button class="primary" on.click={detour.end()}>"Back to the report"</button>
    </div>
  </aside>
}
