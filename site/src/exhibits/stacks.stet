// A bar chart that's made of the food itself, with one piece of paper for each date or loaf.
import ../art/food
import ../art/paper
import ../art/shapes { bowl, polygon, rectangle }
import ../rules/books { Portion }
import ../rules/menu { Course, Food }
import ../rules/places { house_count }
import ../stage/cutout { Cutout }
import ../state/case_file
import ../state/detour
import ./plot { Plot }

// The room that one item takes in a bar, and how many lie side by side.
data Cell { width: F64, height: F64, across: Int }

fn Cell.middle(self, number: Int) -> (F64, F64) {
  x = @width * (F64(number % @across) - F64(@across - 1) / 2.0)
  (x, -@height * (F64(number / @across) + 0.5))
}

// The room that a run of items takes, including the gaps between them.
fn Cell.room(self, first: Int, count: Size) -> Text {
  cells = List.filled_by(count, i => {
    (x, y) = @middle(first + i)
    rectangle(x - @width / 2.0, y - @height / 2.0, @width, @height)
  })

  cells.join("")
}

fn Cell.bar_height(self, items: Int) -> F64 { @height * F64(items.ceil_div(@across)) }

fn bar_width(plot: Plot) -> F64 { plot.column_width() * 0.36 }
fn digit_width(plot: Plot) -> F64 { plot.font_size() * 0.53 }

// If a figure may be wider than its bar, a household's two go on separate lines, above both bars.
fn has_thin_bars(plot: Plot) -> Bool { bar_width(plot) < 3.0 * digit_width(plot) }

fn extra_line(plot: Plot) -> F64 {
  if has_thin_bars(plot) { plot.font_size() * 1.3 } else { 0.0 }
}

fn cell_for(plot: Plot, course: Course, tallest: Int) -> Cell {
  across = if course == :dates { 2 } else { 1 }
  (width, room) = (bar_width(plot) / F64(across), plot.height() - extra_line(plot))
  Cell { width, height: min(room / F64(tallest.ceil_div(across)), width), across }
}

fn total(portions: [Portion]) -> Int { portions.sum(portion => portion.amount) }

pub view Stacks(plot: Plot, course: Course, shows_home: Bool) {
  live dishes = case_file.tonight.dishes
  live tallest = List
      .filled_by(house_count, house => case_file.tonight.house_account(house, course).carried_home)
      .max()
    else 1
  live cell = cell_for(plot, course, @tallest)

  half = plot.column_width() * 0.195

  for house in 0..house_count {
    declared = books.declared_by(@dishes, house, course)
    home = books.carried_home_by(@dishes, house, course)
    to_clear = total(if shows_home and has_thin_bars(plot) { home } else { declared })
    <g
      class="bar declared"
      data-house={house}
      transform="translate({plot.column(house) - half} {plot.base()})"
    >
      <Bar portions={declared} cell={@cell}/>
      <Figure plot={plot} amount={total(declared)} rise={@cell.bar_height(to_clear)} inward={1.0}/>
      <path d={bowl(0.0, 0.0, half, half * 0.4)} fill={paper.blue}/>
    </g>
    if shows_home {
      <g
        class="bar home"
        data-house={house}
        transform="translate({plot.column(house) + half} {plot.base()})"
      >
        <Bar portions={home} cell={@cell}/>
        <Figure
          plot={plot}
          amount={total(home)}
          rise={@cell.bar_height(total(home)) + extra_line(plot)}
          inward={-1.0}
        />
        <path d={tub(half)} fill={paper.cream}/>
      </g>
    }
  }
}

fn tub(half: F64) -> Text {
  polygon([(-half, 0.0), (half, 0.0), (half * 0.8, half * 0.7), (-half * 0.8, half * 0.7)])
}

view Bar(portions: [Portion], cell: Cell) {
  for i, portion in portions key portion.dish {
    below = total(portions[..i])
    <g
      class="dish"
      role="presentation"
      data-food={portion.food}
      on.click={detour.follow(portion.dish)}
    >
      <path class="room" d={cell.room(below, portion.amount)}/>
      for number in below..below + portion.amount {
        <Item kind={portion.food} number={number} cell={cell}/>
      }
    </g>
  }
}

// A figure that overhangs its bar does so inward, away from the household next door.
view Figure(plot: Plot, amount: Int, rise: F64, inward: F64) {
  overhang = max(digit_width(plot) * F64("{amount}".size) - bar_width(plot), 0.0)

  <text class="figure" x={inward * overhang / 2.0} y={-rise - 6.0}>{amount}</text>
}

view Item(kind: Food, number: Int, cell: Cell) {
  (x, y) = cell.middle(number)
  delay = -1.6 * y

  // There are some 1,500 dates, so each is a single shape.
  if kind.course == :dates {
    <ellipse
      class="item date"
      cx={x + cell.width * 0.06 * shapes.wobble(x, y)}
      cy={y}
      rx={cell.width * 0.5}
      ry={min(cell.height * 0.52, cell.width * 0.42)}
      fill={food.color(kind)}
      style.animation-delay="{delay}ms"
    />
  } else {
    <g class="item" style.animation-delay="{delay}ms">
      <g transform="translate({x} {y}) scale({min(cell.height * 1.15, cell.width) / 25.0})">
        <Cutout art={food.specimen(kind)}/>
      </g>
    </g>
  }
}
