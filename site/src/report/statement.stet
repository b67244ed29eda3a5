// What a household saw, and the times to match it against.
import ../rules/clock { time_text }
import ../rules/kindnesses
import ../rules/places { House }
import ../rules/sightings
import ../state/case_file
import ../state/progress
import ./wording { listed }

pub view Statement(house: House) {
  <h3>"Statement"</h3>
  <p>
    "The secret cook was in her kitchen whenever an unrecorded dish was set on the table. "
    <PotTimes/>
  </p>
  <p>"This household saw, at the table:"</p>
  <ul class="lines sightings">
    for seen in sightings.reported_by(case_file.all_sightings, house) key seen.cook {
      <li>
        <b>{case_file.tonight.households[seen.cook].family.cook}</b> " at "
        <time>{time_text(seen.minute)}</time> ", {kindnesses.words(seen.kindness)}."
        <AlibiMark minute={seen.minute}/>
      </li>
    }
  </ul>
}

pub view PotTimes() {
  live times = sightings.pot_times(case_file.tonight.dishes).map(time_text)

  "The eight pots arrived at " <b class="pot-times">{listed(@times)}</b> "."
}

// Until the reveal, matching the times is the reader's job.
pub view AlibiMark(minute: Int) {
  if progress.known_cook is not none and sightings.is_alibi(case_file.tonight.dishes, minute) {
    " " <b class="verdict">"Alibi"</b>
  }
}
