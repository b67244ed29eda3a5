// Strips of paper that show where a dish has been.
import ../rules/dishes { Dish }
import ./paper
import ./shapes { Point, polygon }

const declared_colors: List<Literal> = [
  "#f08a9b", "#6fd0c5", "#b9a2f0", "#8fc3f5", "#f4705c", "#9bd98a",
]

// Gold is kept for the dishes that nobody declared.
const golds: List<Literal> = [paper.lamplight, "#f9c95c", "#f2b044"]

pub fn color(dish: Dish) -> Literal {
  house = dish.declared_by else return golds[dish.amount % golds.size]
  declared_colors[house % declared_colors.size]
}

// Cuts a strip along a line. Like a real ribbon, it looks thinnest where it's seen from the edge,
// which is wherever the line runs at the angle `edge_on`.
pub fn along(line: [Point], width: F64, edge_on: F64 = 0.0) -> Text {
  if line.size < 2 { return "" }
  var one_edge = List<(F64, F64)>(), other_edge = List<(F64, F64)>()
  for i, point in line {
    (before, after) = (line[max(i - 1, 0)], line[min(i + 1, line.size - 1)])
    heading = (after.y - before.y).atan2(after.x - before.x)
    reach = width * (0.08 + 0.42 * (heading - edge_on).sin().abs())
    one_edge.push((point.x + reach * heading.sin(), point.y - reach * heading.cos()))
    other_edge.push((point.x - reach * heading.sin(), point.y + reach * heading.cos()))
  }

  polygon(one_edge + other_edge.reversed())
}
