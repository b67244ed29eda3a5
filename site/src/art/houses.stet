// The house fronts. Each is cut with its left wall at x = 0.
import ../rules/menu { Food }
import ../rules/places { House }
import ./paper { Collage }
import ./shapes { arch, bowl, disc, dome, leaf, ogee, polygon, rectangle, row_of, snip, wobble }
import ./street_plan { sill }

type Roof = gable | steps | battlements | cupola

table Front | wall: Literal | trim: Literal | woodwork: Literal | height: F64 | roof: Roof {
  coral     | "#e2836a"     | "#b65645"     | "#1f6f78"         | 420.0       | :gable
  butter    | "#f0cd86"     | "#cf9c4f"     | "#a8433a"         | 452.0       | :battlements
  lagoon    | "#63a7a3"     | "#3d7d80"     | "#7d3c6b"         | 410.0       | :steps
  blush     | "#eab0a2"     | "#c47f7a"     | "#3c4a8c"         | 436.0       | :cupola
  heather   | "#9a86b8"     | "#6e5c94"     | "#d2862f"         | 414.0       | :gable
  apricot   | "#eda765"     | "#c47639"     | "#2c6652"         | 444.0       | :steps
  olive     | "#a9bb85"     | "#7a9160"     | "#a8433a"         | 418.0       | :battlements
}

const window_radius = 66.0
const window_height = 142.0

fn front_of(house: House) -> Front { Front.all[house % Front.all.size] }

// The whole outline, over which night is laid like a sheet of tissue.
pub fn silhouette(house: House) -> Text {
  front = front_of(house)
  wall(front) + roof(front) + eaves(-front.height)
}

pub fn facade(house: House) -> Collage {
  front = front_of(house)
  var art = Collage {}
  art.raise(front.trim, roof(front))
  art.raise(front.wall, wall(front))
  art.paste(front.trim, bricks(F64(house)) + rectangle(8.0, -46.0, 464.0, 46.0))
  art.raise(paper.cream, eaves(-front.height))
  art.raise(paper.cream, row_of(3, 30.0, 450.0, x => ogee(x, -302.0, 31.0, 86.0)))
  art.raise(paper.cream, doorway())
  art.raise(front.woodwork, ogee(96.0, 0.0, 43.0, 203.0))
  art.raise(paper.cream, disc(96.0, -140.0, 22.0))
  art.raise(paper.cream, arch(sill.x, sill.y, window_radius + 9.0, window_height + 9.0))
  art
}

pub fn doorway() -> Text { ogee(96.0, 0.0, 54.0, 218.0) }

fn wall(front: Front) -> Text { snip(5.0, -front.height, 470.0, front.height + 10.0) }

fn eaves(y: F64) -> Text {
  snip(0.0, y - 6.0, 480.0, 12.0) + row_of(20, 0.0, 480.0, x => bowl(x, y + 4.0, 12.0, 11.0))
}

fn roof(front: Front) -> Text {
  y = -front.height
  match front.roof {
    :gable => polygon([(0.0, y), (70.0, y - 66.0), (410.0, y - 70.0), (480.0, y)])
      + snip(340.0, y - 104.0, 34.0, 60.0)
    :steps => snip(60.0, y - 30.0, 360.0, 34.0)
      + snip(130.0, y - 58.0, 220.0, 34.0)
      + dome(240.0, y - 54.0, 50.0, 36.0)
    :battlements => row_of(10, 6.0, 474.0, x => ogee(x, y, 18.0, 44.0))
    :cupola => snip(14.0, y - 26.0, 452.0, 30.0) + ogee(150.0, y, 62.0, 104.0)
  }
}

fn bricks(variation: F64) -> Text {
  row_of(9, 20.0, 430.0, x => {
    y = -200.0 + 95.0 * wobble(x, variation)
    snip(x, y, 24.0, 7.0) + snip(x + 12.0, y + 11.0, 24.0, 7.0)
  })
}

pub fn panes() -> Text {
  row_of(3, 30.0, 450.0, x => ogee(x, -309.0, 23.0, 69.0))
    + arch(sill.x, sill.y, window_radius, window_height)
}

pub fn glazing_bars() -> Text {
  row_of(
    3,
    30.0,
    450.0,
    x => rectangle(x - 2.0, -378.0, 4.0, 70.0) + rectangle(x - 24.0, -344.0, 48.0, 4.0),
  )
}

// One of the kitchen's shutters. `side` is -1 for the left one and 1 for the right.
pub fn shutter(house: House, side: F64) -> Collage {
  x = sill.x + side * (window_radius / 2.0 + 1.0)
  var art = Collage {}
  art.raise(front_of(house).woodwork, ogee(x, sill.y, window_radius / 2.0 - 1.0, 122.0))
  for y in [sill.y - 82.0, sill.y - 48.0] {
    art.paste(
      paper.lamplight,
      row_of(6, 0.0, 6.283, lean => leaf(x, y, 14.0, lean, plumpness: 0.3)),
    )
  }

  art
}

// Each household grows its own garnish, where anyone can see it.
pub fn window_box(garnish: Food) -> Collage {
  (left, right, y) = (sill.x - 80.0, sill.x + 80.0, sill.y + 6.0)
  var art = Collage {}
  art.raise(
    paper.forest,
    row_of(7, left, right, x => row_of(3, -1.4, 1.4, lean => leaf(x, y, 24.0, lean))),
  )
  art.raise(paper.brown, snip(left, y - 2.0, 160.0, 26.0))
  if garnish == :chilli {
    art.raise(
      "#f0442e",
      row_of(
        9,
        left,
        right,
        x => leaf(x, y - 12.0, 30.0, 3.1 + 0.4 * wobble(x, y), plumpness: 0.26),
      ),
    )
  } else {
    art.raise(
      "#7fd690",
      row_of(
        6,
        left,
        right,
        x => row_of(4, -2.2, 2.2, lean => leaf(x, y, 17.0, lean, plumpness: 0.55)),
      ),
    )
  }

  art
}
