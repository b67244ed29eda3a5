// An evidence tag for each cook, tied to her roof, with her three habits on it.
import ../art/food
import ../art/neighbours
import ../art/paper
import ../art/shapes { arch }
import ../rules/households { Household }
import ../rules/menu { Course }
import ../stage/cutout { Cutout }
import ../stage/interview { Portrait, Stamp }
import ../state/case_file
import ../state/progress
import ./plot { Plot }

const tag_height = 270.0

pub view Lineup(plot: Plot) {
  scale = min(plot.column_width() / 64.0, plot.headroom() / (tag_height + 30.0))
  slack = plot.headroom() - tag_height * scale

  for household in case_file.tonight.households {
    (house, x) = (household.house, plot.column(household.house))
    y = plot.footing() - slack * if house % 2 == 0 { 0.42 } else { 0.54 }
    <line class="string" x1={x} x2={x} y1={y} y2={plot.base() + plot.column_width() * 0.45}/>
    <g
      class="tag"
      class.cleared={progress.cleared.has(house)}
      class.named={progress.named == house}
      role="presentation"
      data-house={house}
      transform="translate({x} {y}) scale({scale})"
      on.click={progress.name(house)}
    >
      <Tag household={household} shows_name={scale > 0.75}/>
      if progress.cleared.has(house) {
        <g transform="translate(0 -76) rotate(-62) scale(1.25)"><Stamp/></g>
      }
    </g>
  }
}

view Tag(household: Household, shows_name: Bool) {
  <g class="face">
    <path class="shadow" d={arch(0.0, 0.0, 29.5, tag_height)}/>
    <path class="stock" d={arch(0.0, 0.0, 29.5, tag_height)}/>
    <g transform="translate(0 -222)"><Portrait cook={neighbours.cook(household.family)}/></g>
    <rect class="stock" x="-29" y="-180" width="58" height="50"/>
    if shows_name {
      for i, word in household.family.cook.split(' ').list() key i {
        <text y={-163 + 15 * i} font-size="13.5" fill={paper.ink}>{word}</text>
      }
    } else {
      <text y="-150" font-size="28" fill={paper.ink}>{household.house + 1}</text>
    }
    for i, course in Course.all key i {
      kind = household.family.food(course)
      <g data-food={kind} transform="translate(0 {-116 + 44 * i}) scale(1.45)">
        <Cutout art={food.specimen(kind)}/>
      </g>
    }
  </g>
}
