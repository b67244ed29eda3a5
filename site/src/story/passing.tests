import ../art/street_plan { tabletop }
import ../rules/places { Place }

fn pot_passed_next_door() -> Dish {
  var dish = Dish(:pot, :mint, 50, none, 1150, Place { house: 0, seat: 0 })
  _ = dish.pass(1160, Place { house: 1, seat: 2 }, 4)
  dish
}

test "a dish arrives, waits, and is carried next door just before it's served there" {
  dish = pot_passed_next_door()
  expect progress_at(dish, 1149.9) is none
  expect [1150.0, 1158.0, 1159.0, 1160.0, 1300.0].filter_map(minute => progress_at(dish, minute))
    == [0.0, 0.0, 0.5, 1.0, 1.0]
}

test "a ribbon runs from where the dish was to where it is" {
  line = trail(pot_passed_next_door(), 1.0, 5.0)
  expect line.first() == Point { x: 30.0, y: tabletop }
  expect line.last() == Point { x: 630.0, y: tabletop }
}
