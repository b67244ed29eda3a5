// A button that opens a list of doors or dishes, in which a pick begins a call or a journey.
import widgets/dialog
import ../state/detour { Detour, Opener }
import ./cards

pub helper picking(opener: Opener?) {
  pub var is_open = false
  pub live button_id = opener?.id

  pub fn open() { @is_open = true }
  pub fn close() { @is_open = false }

  pub fn pick(next: Detour) {
    close()
    detour.begin(next, from: opener)
    Window.focus(cards.card_for(next).focus_id)
  }
}

// `kind` is the dialog's class.
pub view Picker(
  picker: picking,
  label: Str,
  title: Str,
  kind: Literal,
  children: view(),
  ...button,
) {
  <button id={picker.button_id} on.click={picker.open()} ...>{label}</button>
  if picker.is_open {
    <dialog.Dialog class={kind} aria-label={title} on.close={picker.close()}>
      <header class="row">
        <h2>{title}</h2>
        <button class="end" on.click={picker.close()}>"Close"</button>
      </header>
      children()
    </dialog.Dialog>
  }
}
