import test_tabs { BrowserTab, css }
import ./reader { house_behind, numbers, open_case, read_to }
import ./rules/evening { Evening }
import ./story/script { Scene }

with test_tabs

fn stamped_doors(tab: BrowserTab) -> List<Int> {
  tab.bounding_boxes(css("#tableware .stamp")).map(box => house_behind(tab, box) + 1)
}

test "each false lead is called on, shown to add up, and stamped, and none is the cook" {
  seed = each(7, 8)
  tab = open_case(seed)
  var doors = List<Int>()
  for scene in [Scene.first_lead, :second_lead, :third_lead, :fourth_lead] {
    read_to(tab, scene)
    door = numbers(tab, "#scene-{scene.name} h2")[0]
    doors.push(door)
    expect house_behind(tab, tab.bounding_box(css(".cook"))) + 1 == door
    expect stamped_doors(tab) == doors

    alibi = numbers(tab, "#scene-{scene.name} .alibi")
    expect alibi[0] > 0 and alibi[0] == alibi[1] + alibi[2]
  }

  expect not doors.has(Evening(seed).culprit.house + 1)
  read_to(tab, :pots)
  expect stamped_doors(tab) == doors[..1]
}
