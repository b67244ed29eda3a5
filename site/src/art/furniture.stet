// Each household's stretch of the table, and the lanterns that hang above it.
import ../rules/places { House }
import ./paper { Collage }
import ./shapes { bowl, disc, leaf, ogee, polygon, rectangle, row_of, sliver, snip }
import ./street_plan { house_width }

const linens: List<Literal> = [paper.red, paper.teal, paper.gold, paper.indigo, paper.rose]
const rugs: List<Literal> = ["#c9a878", "#b8947a", "#cfb48f"]

// The table is really twelve tables, and no two neighbours own the same cloth.
pub fn trestle(house: House) -> Collage {
  var art = Collage {}
  art.raise(rugs[house % rugs.size], snip(-4.0, 120.0, house_width + 8.0, 124.0))
  art.paste(
    paper.sand,
    row_of(40, 0.0, house_width, x => leaf(x, 242.0, 12.0, 3.14, plumpness: 0.3)),
  )
  art.raise(
    linens[house % linens.size],
    rectangle(0.0, 104.0, house_width, 38.0)
      + row_of(16, 0.0, house_width, x => bowl(x, 141.0, 15.0, 13.0)),
  )
  art.paste(paper.cream, row_of(16, 0.0, house_width, x => leaf(x, 146.0, 20.0, 0.0)))
  art.raise(paper.cream, rectangle(-0.5, 52.0, house_width + 1.0, 60.0))
  art.paste("#efdfbf", row_of(8, 0.0, house_width, x => shapes.oval(x, 92.0, 24.0, 9.0)))
  art.raise("#b5dbe0", row_of(8, 22.0, house_width + 22.0, x => snip(x - 5.0, 46.0, 10.0, 18.0)))
  art
}

const wire_level = -404.0
const wire_sag = 34.0

fn on_wire(x: F64) -> F64 {
  along = x / house_width
  wire_level + wire_sag * 4.0 * along * (1.0 - along)
}

fn each_lantern(cut: fn(F64, F64) -> Text) -> Text {
  row_of(4, -40.0, house_width + 40.0, x => cut(x, on_wire(x) + 40.0))
}

pub fn lanterns() -> Collage {
  var art = Collage {}
  art.paste(paper.ink, sliver(0.0, house_width, wire_level, wire_sag, 2.0))
  art.raise("#5a2f4f", each_lantern((x, y) => {
    foot = polygon([(x - 14.0, y + 12.0), (x + 14.0, y + 12.0), (x, y + 28.0)])
    rectangle(x - 1.0, y - 40.0, 2.0, 20.0) + ogee(x, y + 13.0, 14.0, 40.0) + foot
  }))

  art
}

pub fn lantern_glass() -> Text { each_lantern((x, y) => ogee(x, y + 10.0, 9.0, 27.0)) }
pub fn lantern_glow(radius: F64) -> Text { each_lantern((x, y) => disc(x, y, radius)) }

// It has declared nothing, and is waiting like everyone else.
pub fn cat(x: F64, y: F64) -> Collage {
  ears = leaf(x - 5.0, y - 58.0, 24.0, -0.3) + leaf(x + 13.0, y - 58.0, 24.0, 0.3)
  tail = sliver(x - 62.0, x - 6.0, y - 12.0, 3.0, 9.0)
  var art = Collage {}
  art.raise(paper.ink, shapes.dome(x, y, 22.0, 54.0) + disc(x + 4.0, y - 54.0, 16.0) + ears + tail)
  art.paste(paper.gold, disc(x + 1.0, y - 56.0, 2.6) + disc(x + 13.0, y - 56.0, 2.6))
  art
}
