// The ids by which other code finds the parts of a detour's card.
import ../state/detour { Detour }

// `focus_id` takes the focus when the card opens, and `list_id` is the part that scrolls. On a
// call's card, one part does both.
pub table Card | focus_id: Literal | list_id: Literal {
  call         | "call-notes"      | "call-notes"
  journey      | "journey"         | "custody"
}

pub fn card_for(shown: Detour) -> Card {
  match shown {
    :call(_) => :call
    :journey(_) => :journey
  }
}
