// The dishes. Each is about 56 wide, and stands on (0, 0).
import ../rules/menu { Food, Recipe }
import ./paper { Collage }
import ./shapes { bowl, disc, dome, leaf, oval, polygon, rectangle, ring, row_of, snip }

pub table color(food: Food) -> Literal {
  :medjool     => "#b0543a"
  :sukkari     => "#f0b84e"
  :mint        => "#4fb56f"
  :chilli      => "#ee4a35"
  :flatbread   => "#ecc787"
  :sesame_ring => "#c06c34"
  :long_loaf   => "#e09f45"
}

pub fn dish(recipe: Recipe, food: Food) -> Collage {
  var art = Collage {}
  match recipe {
    :date_plate => date_plate(edit art, food)
    :bread_basket => bread_basket(edit art, food)
    :pot => pot(edit art)
    :maqluba => platter(edit art, paper.plum, paper.crust, snip(-19.0, -32.0, 38.0, 26.0))
    :sarma => platter(edit art, paper.blue, "#6b7a35", heap(7.0, (x, y) => oval(x, y, 7.5, 5.5)))
    :sambuus => platter(edit art, paper.teal, paper.crust, heap(7.5, pastry))
    :burek =>
      platter(edit art, paper.indigo, paper.crust, heap(7.5, (x, y) => ring(x, y, 7.5, 2.5)))
    :satay => platter(edit art, paper.forest, paper.brown, row_of(5, -1.2, 1.2, skewer))
    :tagine => platter(edit art, paper.brown, paper.orange, polygon([
      (-23.0, -8.0), (0.0, -40.0), (23.0, -8.0),
    ]))
    :khichuri => heaped_bowl(edit art, paper.forest, paper.gold)
    :biryani => heaped_bowl(edit art, paper.plum, paper.gold)
    :jollof => heaped_bowl(edit art, paper.indigo, paper.orange)
    :ash => heaped_bowl(edit art, paper.blue, "#b5ad55")
    :ful => heaped_bowl(edit art, paper.rose, paper.brown)
    :colcannon => heaped_bowl(edit art, paper.teal, paper.sand)
  }

  if food.course == :cooked {
    morsel(edit art, food, 0.0, if recipe == :pot { -50.0 } else { -35.0 })
  }

  art
}

// One date, loaf or sprig, about 26 across and centred on (0, 0).
pub fn specimen(food: Food) -> Collage {
  var art = Collage {}
  morsel(edit art, food, 0.0, 0.0)
  art
}

fn morsel(edit art: Collage, food: Food, x: F64, y: F64) {
  (outline, marks) = match food {
    :medjool => (oval(x, y, 12.0, 6.5), shapes.sliver(x - 8.0, x + 7.0, y - 1.0, -2.5, 1.5))
    :sukkari => (oval(x, y, 9.0, 7.5), shapes.sliver(x - 5.0, x + 5.0, y - 2.0, -2.5, 1.5))
    :mint => (row_of(3, -1.5, 1.5, lean => leaf(x, y + 8.0, 18.0, lean, plumpness: 0.55)), "")
    :chilli =>
      (leaf(x + 8.0, y - 8.0, 27.0, 3.9, plumpness: 0.36), leaf(x + 5.0, y - 5.0, 11.0, 0.7))
    :flatbread => (
      disc(x, y, 12.0),
      row_of(5, 0.0, 6.283, turn => disc(x + 6.0 * turn.sin(), y + 6.0 * turn.cos(), 1.4)),
    )
    :sesame_ring => (
      ring(x, y, 12.0, 5.5),
      row_of(9, 0.0, 6.283, turn => disc(x + 8.7 * turn.sin(), y + 8.7 * turn.cos(), 0.9)),
    )
    :long_loaf => (
      leaf(x - 11.0, y + 12.0, 33.0, 0.75),
      row_of(3, -7.0, 7.0, along => oval(x + along, y - along, 3.2, 1.0)),
    )
  }

  art.raise(color(food), outline)
  art.paste(mark_color(food), marks)
}

table mark_color(food: Food) -> Literal {
  :chilli    => paper.green
  :flatbread => paper.crust
  else       => "#fbe6bb"
}

// Six pieces in a pyramid.
fn heap(step: F64, cut: fn(F64, F64) -> Text) -> Text {
  row_of(3, -3.0 * step, 3.0 * step, x => cut(x, -12.0))
    + row_of(2, -2.0 * step, 2.0 * step, x => cut(x, -20.5))
    + cut(0.0, -29.0)
}

fn pastry(x: F64, y: F64) -> Text {
  polygon([(x - 9.0, y + 5.0), (x, y - 9.0), (x + 9.0, y + 5.0)])
}

fn skewer(lean: F64) -> Text { leaf(0.0, -4.0, 34.0, lean, plumpness: 0.22) }

fn platter(edit art: Collage, china: Literal, filling: Literal, take outline: Text) {
  art.raise(filling, outline)
  art.raise(china, bowl(0.0, -9.0, 28.0, 10.0))
}

fn heaped_bowl(edit art: Collage, china: Literal, filling: Literal) {
  art.raise(filling, dome(0.0, -17.0, 22.0, 16.0))
  art.raise(china, bowl(0.0, -18.0, 26.0, 18.0) + rectangle(-10.0, -3.0, 20.0, 4.0))
  art.paste(paper.cream, row_of(5, -20.0, 20.0, x => disc(x, -12.0, 1.8)))
}

fn date_plate(edit art: Collage, food: Food) {
  length = if food == :medjool { 7.2 } else { 5.8 }
  platter(edit art, paper.blue, color(food), heap(length, (x, y) => oval(x, y, length, 4.8)))
}

fn bread_basket(edit art: Collage, food: Food) {
  for (x, y) in [(-13.0, -23.0), (13.0, -23.0), (0.0, -29.0)] { morsel(edit art, food, x, y) }
  art.raise(paper.brown, polygon([(-27.0, -16.0), (27.0, -16.0), (21.0, 1.0), (-21.0, 1.0)]))
  art.paste(paper.crust, row_of(7, -22.0, 20.0, x => leaf(x, -2.0, 12.0, 0.3, plumpness: 0.3)))
}

fn pot(edit art: Collage) {
  art.raise(
    "#8f4a2b",
    ring(-25.0, -26.0, 6.0, 3.0) + ring(25.0, -26.0, 6.0, 3.0) + dome(0.0, -35.0, 22.0, 10.0),
  )
  art.raise("#d9803f", rectangle(-23.0, -34.0, 46.0, 26.0) + bowl(0.0, -9.0, 23.0, 10.0))
  art.paste(
    paper.lamplight,
    rectangle(-25.0, -37.0, 50.0, 4.0) + leaf(13.0, -6.0, 23.0, 0.1, plumpness: 0.18),
  )
}

// A household's leftovers, stacked as high as they'll go.
pub fn tub_tower(tubs: Int) -> Collage {
  lids = [paper.red, paper.teal, paper.gold, paper.indigo]
  var art = Collage {}
  for level in 0..tubs {
    (x, y) = (4.0 * (F64(level + tubs) * 0.8).sin(), -17.0 * F64(level))
    art.raise("#dfe7e6", polygon([
      (x - 17.0, y - 14.0),
      (x + 17.0, y - 14.0),
      (x + 14.0, y),
      (x - 14.0, y),
    ]))
    art.paste(lids[(level + tubs) % lids.size], snip(x - 19.0, y - 17.0, 38.0, 5.0))
  }

  art
}
