// While a call or a journey is open, the keys that scroll are its card's, wherever the focus is.
// Left to the browser, they could take the report on to its answer.
import browser
import page
import ../state/detour
import ../state/journey
import ./cards

const pixels_per_arrow = 40.0

pub fn scroll_card(event: KeyEvent) {
  shown = detour.current else return
  list = document.get_element_by_id(cards.card_for(shown).list_id) else return
  if is_spoken_for(event) { return }

  // A page keeps a line or two of the last in sight.
  (one_page, whole) = (0.75 * F64(list.client_height), F64(list.scroll_height))
  distance = match event.key {
    "Home" => -whole
    "End" => whole
    "PageUp" => -one_page
    "PageDown" => one_page
    " " => if event.shift { -one_page } else { one_page }
    "ArrowUp" => -pixels_per_arrow
    "ArrowDown" => pixels_per_arrow
    else => return
  }

  event.prevent_default()
  journey.browse()
  list.scroll_by(0.0, distance.round())
}

// Space presses a button, and the browser has shortcuts for its home page and its other tabs.
fn is_spoken_for(event: KeyEvent) -> Bool {
  match event.key {
    " " => page.exists("button:focus")
    "Home" => event.alt
    "PageUp" | "PageDown" => event.ctrl
    else => false
  }
}
