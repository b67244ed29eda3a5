// The closing accounts, as three pairs of scales. Each hangs crooked until the window is counted.
import ../art/food
import ../art/paper
import ../art/shapes { bowl, leaf, ogee, polygon, rectangle }
import ../rules/families { Family }
import ../rules/menu { Course, Food }
import ../stage/cutout { Cutout }
import ../state/case_file
import ./entrance { unfurling }
import ./plot { Plot }

const beam_level = -330.0
const half_beam = 66.0
const pan_depth = 262.0
const full_load = 200.0

table Entry | label: Str  | color: Literal {
  declared  | "declared"  | "#a9cfe9"
  window    | "window"    | paper.gold
  eaten     | "eaten"     | "#f0a9ab"
  went_home | "went home" | paper.cream
}

pub view Balances(plot: Plot, secret_cook: Family) {
  live weighing = unfurling(3000.0)

  scale = min(
    plot.column_width() * 4.0 / if plot.is_cramped() { 252.0 } else { 276.0 },
    plot.headroom() / 380.0,
  )

  for i, course in Course.all key i {
    x = plot.column(4 * i + 1) + plot.column_width() / 2.0
    <g
      class="balance"
      data-course={course}
      transform="translate({x} {plot.footing()}) scale({scale})"
    >
      <text class="figure" y={beam_level - 46.0} font-size="24">{course.many}</text>
      <Balance course={course} kind={secret_cook.food(course)} counted={@weighing.part}/>
    </g>
  }
}

// `counted` is how much of the unrecorded food has been put on the scales so far.
view Balance(course: Course, kind: Food, counted: F64) {
  account = case_file.tonight.course_account(course)
  window = (F64(account.unrecorded) * counted).round().to_int_clamped(0, account.unrecorded)
  tilt = 0.8 * F64(account.surplus() - window) / F64(account.found())
  (reach, dip) = (half_beam * tilt.cos(), half_beam * tilt.sin())
  unit = full_load / F64(account.found())

  <path
    class="brass"
    d={rectangle(-3.0, beam_level, 6.0, -beam_level) + ogee(0.0, 0.0, 26.0, 36.0)}
  />
  <g class="beam brass" transform="translate(0 {beam_level}) rotate({tilt.to_degrees()})">
    <path
      d={rectangle(-half_beam - 4.0, -4.0, 2.0 * half_beam + 8.0, 8.0) + leaf(0.0, 6.0, 42.0, 0.0)}
    />
  </g>
  <g class="pan" transform="translate({-reach} {beam_level - dip + pan_depth})">
    <Pan kind={kind} lower={(:declared, account.declared)} upper={(:window, window)} unit={unit}/>
  </g>
  <g class="pan" transform="translate({reach} {beam_level + dip + pan_depth})">
    <Pan
      kind={kind}
      lower={(:eaten, account.eaten)}
      upper={(:went_home, account.carried_home)}
      unit={unit}
    />
  </g>
}

view Pan(kind: Food, lower: (Entry, Int), upper: (Entry, Int), unit: F64) {
  <path class="string" fill="none" d={polygon([(-52.0, 0.0), (0.0, -pan_depth), (52.0, 0.0)])}/>
  for i in -1..=1 {
    <g transform="translate({i * 24} {-unit * F64(lower.1 + upper.1) - 6.0})">
      <Cutout art={food.specimen(kind)}/>
    </g>
  }
  <Weight entry={lower.0} amount={lower.1} below={0} unit={unit}/>
  <Weight entry={upper.0} amount={upper.1} below={lower.1} unit={unit}/>
  <path class="brass" d={bowl(0.0, 0.0, 54.0, 32.0)}/>
  <text class="figure" y="21" font-size="20" fill={paper.ink}>
    {(lower.1 + upper.1).with_commas()}
  </text>
}

view Weight(entry: Entry, amount: Int, below: Int, unit: F64) {
  (height, top) = (unit * F64(amount), -unit * F64(below + amount))

  <rect x="-43" y={top} width="86" height={height} rx="3" fill={entry.color}/>
  if height > 44.0 {
    <g transform="translate(0 {top + height / 2.0})" fill={paper.ink}>
      <text class="figure" font-size="24">{amount.with_commas()}</text>
      <text y="18" font-size="17">{entry.label}</text>
    </g>
  }
}
