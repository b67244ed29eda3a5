import ../rules/books
import ../rules/clock
import ../state/case_file
import ../state/viewpoint

// The time on the stage, and how much has been eaten by then.
pub view ClockTag() {
  live minute = viewpoint.whole_minute
  live eaten = books.eaten_by(case_file.tonight.dishes, @minute)

  <p id="clock">
    <b>{clock.time_text(@minute)}</b>
    if not viewpoint.has_sun_set { " · sunset in {clock.sunset - @minute} min" }
    " · {@eaten.with_commas()} eaten"
  </p>
}
