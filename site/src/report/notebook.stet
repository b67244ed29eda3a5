// The sightings that the reader has collected, and the doors that remain.
import fields
import extra/data_table
import ../rules/clock { time_text }
import ../rules/evening { Evening }
import ../rules/kindnesses
import ../rules/places { House, door }
import ../rules/sightings { Sighting }
import ../state/case_file
import ../state/detour { Opener }
import ../state/progress
import ./picker { Picker, picking }
import ./statement { AlibiMark, PotTimes }
import ./wording { cook_of }

// The one on a card is no `opener`, since it goes when the call does.
pub view NotebookButton(label: Str, opener: Opener? = none) {
  live list = picking(opener)

  <Picker picker={@list} label={label} title="Your notebook" kind="notebook" class="to-notebook">
    <p><PotTimes/></p>
    <div class="scrolling" role="region" aria-label="Doors and sightings" tabindex="0" autofocus>
      <Remaining on.pick={@list.pick(:call(value))}/>
      <Entries/>
    </div>
  </Picker>
}

view Remaining(on.pick: House) {
  live houses = case_file.tonight.households
    .map(household => household.house)
    .filter(house => not progress.called_at.has(house))

  <p class="remaining">
    if @houses.is_empty() {
      "No doors remain."
    } else {
      "{@houses.size.with_noun("door remains", "doors remain")}: "
      for house in @houses {
        <button class="link" on.click={on.pick(house)}>{door(house)}</button> " "
      }
    }
  </p>
}

data Entry { cook: Text, time: Text, kindness: Text, witness: Text, minute: Int }

Entry is fields.Fields

fn entry_for(evening: Evening, seen: Sighting) -> Entry {
  Entry {
    cook: cook_of(evening.households[seen.cook]),
    time: time_text(seen.minute),
    kindness: kindnesses.words(seen.kindness),
    witness: door(seen.witness),
    minute: seen.minute,
  }
}

view Entries() {
  live columns = [
    data_table.column("cook", "Cook", sortable: false),
    data_table.column("time", "Time", sortable: false),
    data_table.column("kindness", "Caught", sortable: false),
    data_table.column("witness", "By", sortable: false),
  ]
  live rows = sightings.notebook(case_file.all_sightings, progress.called_at)
    .map(seen => entry_for(case_file.tonight, seen))

  // One page holds them all.
  live table =
    data_table.table(@rows, entry => entry.kindness, @columns, data_table.Query { page_size: 100 })

  if @rows.is_empty() {
    <p>"Nothing yet. Knock at a door, and the household will tell you whom it saw."</p>
  } else {
    <data_table.Table table={@table} label="Sightings" cards={false} class="tally">
      view cell(entry, field) {
        {@table.cell_text(entry, field)}
        if field == "time" { <AlibiMark minute={entry.minute}/> }
      }
    </data_table.Table>
  }
}
