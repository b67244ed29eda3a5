import ../art/food
import ../rules/menu { Food }
import ../stage/cutout { Cutout }

// A food's picture and its name, to go in a line of text.
pub view Specimen(kind: Food) {
  <span class="specimen">
    <svg viewBox="-15 -15 30 30" aria-hidden="true"><Cutout art={food.specimen(kind)}/></svg>
    {kind.label}
  </span>
}
