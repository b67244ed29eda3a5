import ./report/call_card { CallCard }
import ./report/card_keys
import ./report/door_list { KnockButton }
import ./report/journey_card { JourneyCard }
import ./report/register { RegisterButton }
import ./report/report { Report }
import ./stage/clock_tag { ClockTag }
import ./stage/stage { Stage }
import ./state/case_file
import ./state/detour
import ./state/journey
import ./state/progress
import ./state/scrolling

view Page() {
  <main
    class="light"
    class.following={detour.followed is not none}
    class.calling={detour.host is not none}
    class.returning={scrolling.is_returning}
    on.keydown={card_keys.scroll_card(event)}
    on.keydown.escape={detour.end()}
  >
    <div id="tags">
      <ClockTag/>
      if progress.doors_answer { <KnockButton/> }
      <RegisterButton/>
    </div>
    if journey.dish is some(dish) { <JourneyCard dish={dish} key={detour.followed}/> }
    if detour.host is some(household) { <CallCard household={household}/> }
    <Report key={(case_file.tonight.seed, case_file.times_opened)}/>
    <Stage/>
  </main>
}
