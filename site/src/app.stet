import ./report/report { Report }
import ./stage/clock_tag { ClockTag }
import ./stage/stage { Stage }

view Page() {
  <main class="light">
    <div id="tags"><ClockTag/></div>
    <Report/>
    <Stage/>
  </main>
}
