// A list of every door, for calling at one that's out of sight, or without a pointer.
import widgets/dialog
import ../state/case_file
import ../state/detour { Opener }
import ./wording { cook_of }

pub view KnockButton() {
  var is_open = false

  <button id={Opener.doors.id} on.click={@is_open = true}>"Knock at a door"</button>
  if @is_open {
    <dialog.Dialog class="doors" aria-label="The twelve doors" on.close={@is_open = false}>
      <header class="row">
        <h2>"The twelve doors"</h2>
        <button class="end" on.click={@is_open = false}>"Close"</button>
      </header>
      <div class="door-list">
        for household in case_file.tonight.households {
          <button
            on.click={
              @is_open = false
              detour.begin(:call(household.house), from: :doors)
              Window.focus("call-notes")
            }
          >
            {cook_of(household)}
          </button>
        }
      </div>
    </dialog.Dialog>
  }
}
