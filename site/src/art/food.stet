// The dishes. Each is about 56 wide, and stands on (0, 0).
import ../rules/fullness { Fullness }
import ../rules/menu { Food, Recipe }
import ./paper { Collage }
import ./shapes { bowl, disc, dome, leaf, oval, polygon, rectangle, ring, row_of, snip }

// Tissue paper, which lightens the inside of a plate or a bowl, and darkens a basket's or a pot's.
const glaze: Literal = "#ffffff99"
const hollow: Literal = "#2b1e3380"

pub table color(food: Food) -> Literal {
  :medjool     => "#b0543a"
  :sukkari     => "#f0b84e"
  :mint        => "#4fb56f"
  :chilli      => "#ee4a35"
  :flatbread   => "#ecc787"
  :sesame_ring => "#c06c34"
  :long_loaf   => "#e09f45"
}

pub fn dish(recipe: Recipe, food: Food, fullness: Fullness = :full) -> Collage {
  has_lid_on = recipe is :pot | :tagine and fullness != :empty
  seen: Fullness = if has_lid_on { :full } else { fullness }
  var art = match recipe {
    :date_plate => date_plate(seen, food)
    :bread_basket => bread_basket(seen, food)
    :pot => pot(has_lid_on)
    :tagine => tagine(has_lid_on)
    :maqluba => platter(seen, paper.plum, paper.crust, slab(seen))
    :sarma => platter(seen, paper.blue, "#6b7a35", heap(seen, 7.0, (x, y) => oval(x, y, 7.5, 5.5)))
    :sambuus => platter(seen, paper.teal, paper.crust, heap(seen, 7.5, pastry))
    :burek =>
      platter(seen, paper.indigo, paper.crust, heap(seen, 7.5, (x, y) => ring(x, y, 7.5, 2.5)))
    :satay => platter(seen, paper.forest, paper.brown, skewers(seen))
    :khichuri => deep_bowl(seen, paper.forest, paper.gold)
    :biryani => deep_bowl(seen, paper.plum, paper.gold)
    :jollof => deep_bowl(seen, paper.indigo, paper.orange)
    :ash => deep_bowl(seen, paper.blue, "#b5ad55")
    :ful => deep_bowl(seen, paper.rose, paper.brown)
    :colcannon => deep_bowl(seen, paper.teal, paper.sand)
  }

  if food.course == :cooked {
    match seen {
      :full => morsel(edit art, food, 0.0, if recipe == :pot { -50.0 } else { -35.0 })
      :half => morsel(edit art, food, 9.0, -30.0)
      :little => morsel(edit art, food, 12.0, -25.0)
      :empty => {}
    }
  }

  art
}

// One date, loaf or sprig, about 26 across and centred on (0, 0).
pub fn specimen(food: Food) -> Collage {
  var art = Collage {}
  morsel(edit art, food, 0.0, 0.0)
  art
}

fn morsel(edit art: Collage, food: Food, x: F64, y: F64) {
  (outline, marks) = match food {
    :medjool => (oval(x, y, 12.0, 6.5), shapes.sliver(x - 8.0, x + 7.0, y - 1.0, -2.5, 1.5))
    :sukkari => (oval(x, y, 9.0, 7.5), shapes.sliver(x - 5.0, x + 5.0, y - 2.0, -2.5, 1.5))
    :mint => (row_of(3, -1.5, 1.5, lean => leaf(x, y + 8.0, 18.0, lean, plumpness: 0.55)), "")
    :chilli =>
      (leaf(x + 8.0, y - 8.0, 27.0, 3.9, plumpness: 0.36), leaf(x + 5.0, y - 5.0, 11.0, 0.7))
    :flatbread => (
      disc(x, y, 12.0),
      row_of(5, 0.0, 6.283, turn => disc(x + 6.0 * turn.sin(), y + 6.0 * turn.cos(), 1.4)),
    )
    :sesame_ring => (
      ring(x, y, 12.0, 5.5),
      row_of(9, 0.0, 6.283, turn => disc(x + 8.7 * turn.sin(), y + 8.7 * turn.cos(), 0.9)),
    )
    :long_loaf => (
      leaf(x - 11.0, y + 12.0, 33.0, 0.75),
      row_of(3, -7.0, 7.0, along => oval(x + along, y - along, 3.2, 1.0)),
    )
  }

  art.raise(color(food), outline)
  art.paste(mark_color(food), marks)
}

table mark_color(food: Food) -> Literal {
  :chilli    => paper.green
  :flatbread => paper.crust
  else       => "#fbe6bb"
}

// A pyramid of six pieces, and then of three, and then the last one.
fn heap(fullness: Fullness, step: F64, cut: fn(F64, F64) -> Text) -> Text {
  match fullness {
    :full => row_of(3, -3.0 * step, 3.0 * step, x => cut(x, -12.0))
      + row_of(2, -2.0 * step, 2.0 * step, x => cut(x, -20.5))
      + cut(0.0, -29.0)
    :half => cut(-step, -11.0) + cut(step, -11.0) + cut(0.0, -19.5)
    :little => cut(-6.0, -11.0)
    :empty => ""
  }
}

fn pastry(x: F64, y: F64) -> Text {
  polygon([(x - 9.0, y + 5.0), (x, y - 9.0), (x + 9.0, y + 5.0)])
}

fn skewer(lean: F64) -> Text { leaf(0.0, -4.0, 34.0, lean, plumpness: 0.22) }

table skewers(fullness: Fullness) -> Text {
  :full   => row_of(5, -1.2, 1.2, skewer)
  :half   => row_of(3, -1.2, 0.24, skewer)
  :little => skewer(-0.96)
  :empty  => ""
}

table slab(fullness: Fullness) -> Text {
  :full   => snip(-19.0, -32.0, 38.0, 26.0)
  :half   => snip(-16.0, -29.0, 21.0, 22.0)
  :little => snip(-14.0, -17.0, 13.0, 10.0)
  :empty  => ""
}

// The inside of a dish comes into sight as it empties, which leaves as much paper to tap.
fn platter(fullness: Fullness, china: Literal, filling: Literal, take outline: Text) -> Collage {
  var art = Collage {}
  if fullness == :full {
    art.raise(filling, outline)
    art.raise(china, bowl(0.0, -9.0, 28.0, 10.0))
  } else {
    art.raise(china, oval(0.0, -12.0, 28.0, 13.0))
    art.paste(glaze, oval(0.0, -12.5, 21.0, 9.0))
    if fullness != :empty { art.raise(filling, outline) }
  }

  art
}

fn deep_bowl(fullness: Fullness, china: Literal, filling: Literal) -> Collage {
  var art = Collage {}
  if fullness == :full { art.raise(filling, dome(0.0, -17.0, 22.0, 16.0)) }
  art.raise(china, bowl(0.0, -18.0, 26.0, 18.0) + rectangle(-10.0, -3.0, 20.0, 4.0))
  art.paste(paper.cream, row_of(5, -20.0, 20.0, x => disc(x, -12.0, 1.8)))
  if fullness != :full { mouth(edit art, china, glaze, -21.0, 27.0) }
  if fullness == :half { art.paste(filling, dome(-2.0, -17.0, 17.0, 9.5)) }
  if fullness == :little { art.paste(filling, dome(-7.0, -17.0, 8.0, 5.0)) }
  art
}

fn mouth(edit art: Collage, rim: Literal, inside: Literal, y: F64, radius: F64) {
  art.paste(rim, oval(0.0, y, radius, 7.0))
  art.paste(inside, oval(0.0, y, radius - 3.0, 4.8))
}

fn date_plate(fullness: Fullness, food: Food) -> Collage {
  length = if food == :medjool { 7.2 } else { 5.8 }
  dates = heap(fullness, length, (x, y) => oval(x, y, length, 4.8))
  platter(fullness, paper.blue, color(food), dates)
}

table loaves(fullness: Fullness) -> List<(F64, F64)> {
  :full   => [(-13.0, -23.0), (13.0, -23.0), (0.0, -29.0)]
  :half   => [(-11.0, -21.0), (11.0, -21.0)]
  :little => [(-6.0, -18.0)]
  :empty  => []
}

fn bread_basket(fullness: Fullness, food: Food) -> Collage {
  var art = Collage {}
  if fullness != :full { mouth(edit art, paper.brown, hollow, -17.0, 27.0) }
  for (x, y) in loaves(fullness) { morsel(edit art, food, x, y) }
  art.raise(paper.brown, polygon([(-27.0, -16.0), (27.0, -16.0), (21.0, 1.0), (-21.0, 1.0)]))
  art.paste(paper.crust, row_of(7, -22.0, 20.0, x => leaf(x, -2.0, 12.0, 0.3, plumpness: 0.3)))
  art
}

fn pot(has_lid_on: Bool) -> Collage {
  lid = if has_lid_on { dome(0.0, -35.0, 22.0, 10.0) } else { "" }
  var art = Collage {}
  art.raise("#8f4a2b", ring(-25.0, -26.0, 6.0, 3.0) + ring(25.0, -26.0, 6.0, 3.0) + lid)
  art.raise("#d9803f", rectangle(-23.0, -34.0, 46.0, 26.0) + bowl(0.0, -9.0, 23.0, 10.0))
  art.paste(
    paper.lamplight,
    rectangle(-25.0, -37.0, 50.0, 4.0) + leaf(13.0, -6.0, 23.0, 0.1, plumpness: 0.18),
  )
  if not has_lid_on { mouth(edit art, "#8f4a2b", hollow, -35.0, 26.5) }
  art
}

fn tagine(has_lid_on: Bool) -> Collage {
  lid = polygon([(-23.0, -8.0), (0.0, -40.0), (23.0, -8.0)])
  platter(if has_lid_on { :full } else { :empty }, paper.brown, paper.orange, lid)
}

// A household's leftovers, stacked as high as they'll go.
pub fn tub_tower(tubs: Int) -> Collage {
  lids = [paper.red, paper.teal, paper.gold, paper.indigo]
  var art = Collage {}
  for level in 0..tubs {
    (x, y) = (4.0 * (F64(level + tubs) * 0.8).sin(), -17.0 * F64(level))
    art.raise("#dfe7e6", polygon([
      (x - 17.0, y - 14.0),
      (x + 17.0, y - 14.0),
      (x + 14.0, y),
      (x - 14.0, y),
    ]))
    art.paste(lids[(level + tubs) % lids.size], snip(x - 19.0, y - 17.0, 38.0, 5.0))
  }

  art
}

test "an open dish has four different pictures, and one with a lid has two" {
  recipe = Recipe.all[each(0..Recipe.all.size)]
  food: Food = if recipe is :date_plate { :medjool } else { :flatbread }

  // There's no garnish here, so it's the food itself that has to differ.
  pictures = Set.of(Fullness.all.map(level => dish(recipe, food, fullness: level)))
  expect pictures.size == if recipe is :pot | :tagine { 2 } else { 4 }
  expect dish(recipe, food, fullness: :little) != dish(recipe, food, fullness: :empty)
}
