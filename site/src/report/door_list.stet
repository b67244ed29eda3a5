// A list of every door, for calling at one that's out of sight, or without a pointer.
import ../state/case_file
import ./picker { Picker, picking }
import ./wording { cook_of }

pub view KnockButton() {
  live list = picking(:doors)

  <Picker picker={@list} label="Knock at a door" title="The twelve doors" kind="doors">
    <div class="door-list">
      for household in case_file.tonight.households {
        <button on.click={@list.pick(:call(household.house))}>{cook_of(household)}</button>
      }
    </div>
  </Picker>
}
