// The three hundred. Each figure is cut with the middle of its head at (0, 0).
import random
import ../rules/families { Family }
import ../rules/households { Household }
import ../rules/places { places_per_house }
import ./paper { Collage }
import ./shapes { Point, arch, disc, dome, oval, sliver, snip }
import ./street_plan { house_width, sill }

// Those in the near row have their backs to us.
pub type Row = standing | far | near

type Head = scarf | cap | beard | cropped | bun | curls | elder

pub data Neighbour {
  row: Row,
  at: Point,
  scale: F64,
  head: Head,
  skin: Literal,
  coat: Literal,
  cloth: Literal,
}

const skins: List<Literal> = ["#f0c8a0", "#dda876", "#c48a5a", "#a56c43", "#84532f"]

const coats: List<Literal> = [
  paper.teal,
  paper.plum,
  paper.indigo,
  paper.red,
  paper.forest,
  paper.orange,
  paper.blue,
]

const cloths: List<Literal> = [paper.cream, paper.gold, paper.rose, "#a6d3c6", "#c3aee0", "#b83f63"]

const heads: List<Head> = [
  :scarf, :scarf, :scarf, :scarf, :cap, :beard, :cropped, :bun, :curls, :elder,
]

// The first of these sit behind the table's places, in order. The rest fit in where they can.
pub fn seat(household: Household) -> List<Neighbour> {
  others = household.people - places_per_house
  rows = [(Row.far, places_per_house), (Row.near, others / 2), (Row.standing, others - others / 2)]
  var rng = random.new(Int(household.family))
  var crowd = List<Neighbour>()
  for (row, count) in rows {
    for i in 0..count {
      crowd.push(dress(row, (F64(i) + 0.5) * house_width / F64(count), edit rng))
    }
  }

  crowd
}

fn dress(row: Row, x: F64, edit rng: random.Rng) -> Neighbour {
  age = rng.float()
  (at, scale) = match row {
    :standing => (Point { x: x - 8.0 + 16.0 * rng.float(), y: -48.0 - 20.0 * age }, 0.92)
    :far => (Point { x, y: 6.0 - 12.0 * age }, 1.0)
    :near => (Point { x: x + 8.0 * rng.float(), y: 172.0 - 28.0 * age }, 0.8 + 0.34 * age)
  }

  Neighbour {
    row,
    at,
    scale,
    head: heads[rng.below(heads.size)],
    skin: skins[rng.below(skins.size)],
    coat: coats[rng.below(coats.size)],
    cloth: cloths[rng.below(cloths.size)],
  }
}

pub fn Neighbour.figure(self) -> Collage {
  hem = if @row == :standing { 122.0 } else { 80.0 }
  var art = Collage {}
  art.raise(@coat, arch(0.0, hem, 24.0, hem - 12.0))
  if @head == :scarf {
    art.raise(@cloth, oval(0.0, 0.0, 19.0, 21.0) + oval(0.0, 21.0, 20.0, 12.0))
    if @row != :near { art.paste(@skin, oval(0.0, 1.5, 12.5, 14.0)) }
  } else {
    art.raise(@skin, disc(0.0, 0.0, 16.0) + oval(0.0, 2.0, 19.0, 5.0))
    art.paste(if @head == :elder { "#ddd6d2" } else { paper.ink }, @hair())
    if @head is :cap | :elder { art.paste(@cloth, snip(-15.0, -20.0, 30.0, 12.0)) }
  }

  art
}

fn Neighbour.hair(self) -> Text {
  crown = if @row == :near { oval(0.0, -3.0, 16.5, 15.0) } else { dome(0.0, -5.0, 16.0, 13.0) }
  match @head {
    :bun => crown + disc(0.0, -21.0, 8.0)
    :curls => crown
      + shapes.row_of(6, -1.7, 1.7, turn => disc(14.0 * turn.sin(), -3.0 - 13.0 * turn.cos(), 6.5))
    :beard | :elder if @row != :near => crown + sliver(-16.0, 16.0, 3.0, 9.0, 11.0)
    else => crown
  }
}

// Until sunset, everyone is watching the sky.
pub fn face(has_eaten: Bool) -> Text {
  if has_eaten {
    eyes = sliver(-8.5, -2.0, 0.5, -2.8, 1.7) + sliver(2.0, 8.5, 0.5, -2.8, 1.7)
    eyes + sliver(-4.5, 4.5, 6.0, 0.8, 3.0)
  } else {
    disc(-3.0, -1.0, 1.7) + disc(7.0, -1.0, 1.7) + oval(1.5, 8.0, 2.8, 0.8)
  }
}

// A household's cook, as she appears at her window.
pub fn cook(family: Family) -> Neighbour {
  Neighbour {
    row: :far,
    at: Point { x: sill.x, y: sill.y - 84.0 },
    scale: 1.75,
    head: if family == :brennan { :bun } else { :scarf },
    skin: skins[complexion(family)],
    coat: coats[Int(family) % coats.size],
    cloth: cloths[2 + Int(family) % (cloths.size - 2)],
  }
}

table complexion(family: Family) -> Size {
  :brennan or :begic or :yilmaz   => 0
  :haddad or :karimi or :benali   => 1
  :qureshi or :santoso or :rahman => 2
  :warsame or :osman              => 3
  :adeyemi                        => 4
}

pub fn spectacles() -> Text {
  shapes.ring(-5.3, -0.5, 5.3, 4.5) + shapes.ring(5.3, -0.5, 5.3, 4.5)
}
