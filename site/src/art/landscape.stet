// What lies behind and beyond the street. It runs far past both ends, to fill a wide window.
import ./paper { Collage }
import ./shapes { disc, dome, leaf, ogee, polygon, rectangle, row_of, snip, wobble }
import ./street_plan { street_length }

const west = -7000.0
const east = 12000.0

pub const horizon = -500.0

// A range of hills whose lowest valleys are at `floor`.
pub fn hills(floor: F64, rise: F64) -> Text {
  var corners: List<(F64, F64)> = [(west, 10.0)]
  for step in 0..=380 {
    x = shapes.mix(west, east, F64(step) / 380.0)
    swell = 2.0 + (x / 210.0 + floor).sin() + (x / 470.0).sin()
    corners.push((x, floor - rise * swell / 4.0))
  }

  corners.push((east, 10.0))
  polygon(corners)
}

pub fn town() -> Text {
  blocks = row_of(190, west, east, x => {
    height = 210.0 + 70.0 * wobble(x, 1.0)
    block = rectangle(x - 52.0, -height, 104.0, height + 10.0)
    if wobble(x, 2.0) > 0.4 { block + ogee(x, 2.0 - height, 32.0, 52.0) } else { block }
  })

  blocks + mosque(4620.0) + minaret(2150.0, 660.0) + minaret(3300.0, 630.0)
}

fn mosque(x: F64) -> Text {
  hall = rectangle(x - 120.0, -320.0, 240.0, 330.0) + ogee(x, -310.0, 84.0, 135.0)
  hall + leaf(x, -438.0, 40.0, 0.0, plumpness: 0.2) + minaret(x - 150.0, 620.0)
}

fn minaret(x: F64, height: F64) -> Text {
  balconies =
    rectangle(x - 24.0, 70.0 - height, 48.0, 11.0) + rectangle(x - 27.0, 160.0 - height, 54.0, 11.0)
  ogee(x, 0.0, 14.0, height) + leaf(x, 8.0 - height, 44.0, 0.0, plumpness: 0.16) + balconies
}

pub fn orchard() -> Text {
  row_of(210, west, east, x => {
    size = wobble(x, 3.0)
    bush = dome(x, 10.0, 72.0, 92.0 + 30.0 * size)
    if size > 0.55 { bush + leaf(x, 20.0, 260.0, 0.0, plumpness: 0.24) } else { bush }
  })
}

pub fn pavement() -> Text { rectangle(west, 0.0, east - west, 3000.0) }
pub fn road() -> Text { rectangle(west, 70.0, east - west, 3000.0) }

pub fn cobbles() -> Text {
  row_of(
    240,
    -1500.0,
    street_length + 1500.0,
    x => dome(x, 185.0 + 90.0 * wobble(x, 4.0), 17.0, 8.0),
  )
}

// The tree that the street is named after.
pub fn quince_tree(x: F64) -> Collage {
  var art = Collage {}
  art.raise(paper.brown, polygon([
    (x - 22.0, 40.0),
    (x - 9.0, -260.0),
    (x + 11.0, -260.0),
    (x + 24.0, 40.0),
  ]))
  art.raise(paper.forest, crown(x, -330.0, 112.0, 22))
  art.raise("#3f8a5f", crown(x - 6.0, -336.0, 62.0, 15))
  art.raise(paper.green, crown(x - 10.0, -342.0, 14.0, 9))
  art.raise(paper.gold, row_of(11, 0.0, 6.283, turn => {
    reach = 100.0 + 38.0 * wobble(turn, 5.0)
    disc(x + reach * turn.sin(), -330.0 - reach * turn.cos(), 11.0)
  }))

  art.raise(paper.indigo, snip(x - 84.0, -130.0, 168.0, 40.0))
  art
}

fn crown(x: F64, y: F64, radius: F64, leaves: Size) -> Text {
  disc(x, y, radius + 22.0) + row_of(
    leaves,
    0.0,
    6.283,
    turn => leaf(x + radius * turn.sin(), y - radius * turn.cos(), 62.0, turn),
  )
}

pub fn cloud(x: F64, y: F64, size: F64) -> Text {
  dome(x - size, y, size * 0.8, size * 0.32)
    + dome(x, y, size * 0.8, size * 0.62)
    + dome(x + size, y, size, size * 0.4)
}

// A strip of sky with a wavy top edge, in pixels.
pub fn sky_band(width: F64, height: F64, variation: F64) -> Text {
  var corners: List<(F64, F64)> = [(0.0, height)]
  for step in 0..=48 {
    x = width * F64(step) / 48.0
    corners.push(
      (x, 7.0 * (x / 130.0 + variation * 2.1).sin() + 4.0 * (x / 71.0 + variation).sin())
    )
  }

  corners.push((width, height))
  polygon(corners)
}
