import random
import test_tabs { BrowserTab, css, wait }
import ./reader {
  follow, house_behind, numbers, open_case, press_at, read_to, register_row, stamped_doors,
}
import ./rules/evening { Evening }
import ./rules/menu { Food }
import ./story/script { Scene }

with test_tabs

test "each false lead is called on, shown to add up, and stamped, and none is the cook" {
  set_time_limit(2m)
  seed = each(7, 8)
  tab = open_case(seed)
  var doors = List<Int>()
  for scene in [Scene.first_lead, :second_lead, :third_lead, :fourth_lead] {
    read_to(tab, scene)
    door = numbers(tab, "#scene-{scene.name} h2")[0]
    doors.push(door)
    expect house_behind(tab, tab.bounding_box(css(".cook"))) + 1 == door
    expect stamped_doors(tab) == doors

    alibi = numbers(tab, "#scene-{scene.name} .alibi")
    expect alibi[0] > 0 and alibi[0] == alibi[1] + alibi[2]
  }

  expect not doors.has(Evening(seed).culprit.house + 1)
  read_to(tab, :pots)
  expect stamped_doors(tab) == doors[..1]
}

// Does what an attentive reader would, using only what the page shows, and returns the house.
fn work_it_out(tab: BrowserTab) -> Int {
  figures = numbers(tab, ":is(#scene-dates_counted, #scene-pots, #scene-bread) tbody tr > *")
  var tag = ".tag"
  for row, food in Food.all {
    if figures[3 * row] != figures[3 * row + 1] + figures[3 * row + 2] {
      tag += ":has([data-food={food.name}])"
    }
  }

  read_to(tab, :invitation)
  expect tab.count(css(tag)) == 1
  house_behind(tab, tab.bounding_box(css(tag)))
}

test "the three tables and the line-up are enough to name the cook" {
  set_time_limit(2m)
  seed = each(12..24)
  expect work_it_out(open_case(seed)) == Evening(seed).culprit.house
}

test "the reader names one of eight cooks, by button or by tag, and can change their mind" {
  culprit = Evening(7).culprit
  tab = open_case(7)
  read_to(tab, :invitation)
  choices = tab.texts(css(".choices button"))
  expect choices.size == 8 and tab.count(css(".tag.cleared")) == 4

  wrong =
    choices.find_where(choice => not choice.contains(culprit.family.cook)) else panic("seven are")
  tab.click(css(".choices button:nth-child({wrong + 1})"))
  expect tab.count(css(".tag.named")) == 1
  tab.click(css(".tag[data-house='{culprit.house}']"))
  expect tab.is_visible("You have named {culprit.family.cook}. Read on.")
  expect numbers(tab, ".choices [aria-pressed=true]") == [culprit.house + 1]

  expect not tab.is_visible("These did not add up:")
  tab.click("Consult the Inquiry’s notes")
  expect tab.is_visible("These did not add up:")
  family = culprit.family
  expect tab.texts(css("details .specimen"))
    == [family.dates.label, family.garnish.label, family.bread.label]
}

test "the five who buy the wrong dates are the five who are stamped" {
  evening = Evening(7)
  tab = open_case(7)
  read_to(tab, :elimination)
  doors = numbers(tab, "#scene-elimination b")
  expect doors.size == 5 and stamped_doors(tab)[4..] == doors
  expect doors.all(
    door => evening.households[door - 1].family.dates != evening.culprit.family.dates
  )
}

test "the ribbons converge on the only house without a stamp, and she says it was nothing" {
  set_time_limit(2m)
  evening = Evening(each(7, 8))
  (house, cook) = (evening.culprit.house, evening.culprit.family.cook)
  tab = open_case(evening.seed)
  read_to(tab, :loose_ends)
  expect stamped_doors(tab).size == 11 and not stamped_doors(tab).has(house + 1)

  window = tab.bounding_boxes(css(".shutter.right"))[house]
  ends = tab.bounding_boxes(css(".loose-end .ribbon"))
  expect ends.size == 15
  for end in ends {
    expect end.overlaps(window) and (end.y + end.height - window.y - window.height).abs() < 3.0
  }

  read_to(tab, :finding)
  expect tab.has_text(css("#scene-finding h2"), cook)
  expect house_behind(tab, tab.bounding_box(css(".cook"))) == house
  expect tab.texts(css(".speech")) == ["It was nothing, really."]

  follow(tab, register_row(40))
  expect tab.has_text(css("#journey .origin"), "from {cook}’s window")
}

test "the finding tells the reader whether they were right" {
  evening = Evening(7)
  verdict = css("#scene-finding .aside")
  tab = open_case(7)
  expect tab.has_text(verdict, "You declined to inform on a neighbour.")

  read_to(tab, :invitation)
  innocent = evening.households[numbers(tab, "#scene-loose_ends b")[0] - 1]
  tab.click(css(".tag[data-house='{innocent.house}']"))
  expect tab.has_text(verdict, "You named {innocent.family.cook}, but")
  expect tab.has_text(verdict, innocent.family.garnish.label)

  tab.click(css(".tag[data-house='{evening.culprit.house}']"))
  expect tab.has_text(verdict, "You named her correctly.")
}

test "an answer can be changed after the reveal, but not to a cook who has been stamped" {
  set_time_limit(2m)
  verdict = css("#scene-finding .aside")
  tab = open_case(1446)
  read_to(tab, :invitation)
  tab.click("Ibu Ratna, No.\u{a0}2")
  read_to(tab, :finding)
  expect tab.texts(verdict)[0]
    .starts_with("You named Ibu Ratna, but the figures for Medjool add up.")

  read_to(tab, :invitation)
  tab.click("Lalla Zohra, No.\u{a0}8")
  stamped = css(".tag.cleared[data-house='2']")
  expect tab.has_text(stamped, "Emina")
  (x, y) = reader.middle(tab.bounding_box(stamped))
  press_at(tab, css("#stage"), x, y)
  expect tab.is_visible("You have named Lalla Zohra. Read on.")
  expect tab.has_text(verdict, "You named her correctly.")
}

test "the reader's answer outlasts a reload" {
  tab = open_case(7)
  tab.click("Haboba Amna, No.\u{a0}10")
  tab.reload()
  expect tab.has_text(css("#scene-finding .aside"), "You named her correctly.")
}

type Move = answer | reload | back | forward | open

test "each case shows the last answer that was given since it was opened" {
  set_time_limit(5m)
  var rng = random.new(each(1, 2))
  var history: List<Int> = [7], at = 0, answers = Map<Int, List<Text>>()
  tab = open_case(7)
  for _ in 0..30 {
    match Move.all[rng.below(Move.all.size)] {
      :answer => {
        choice = css(".choices button:nth-child({rng.between(1, 8)})")
        tab.click(choice)
        answers[history[at]] = tab.texts(choice)
      }
      :reload => tab.reload()
      :back if at > 0 => {
        tab.back()
        at -= 1
      }
      :forward if at + 1 < history.size => {
        tab.forward()
        at += 1
      }
      :open => {
        other = if history[at] == 7 { 8 } else { 7 }
        tab.type("Case number", "{other}")
        tab.press("enter")
        at += 1
        history.truncate(at)
        history.push(other)
        answers[other] = []
      }
      else => continue
    }

    wait(50ms)
    expect tab.texts(css("[aria-pressed=true]")) == (answers.get(history[at]) else [])
  }
}

test "a case that's opened again has no answer, and its notes are shut" {
  tab = open_case(7)
  tab.click("Haboba Amna, No.\u{a0}10")
  tab.click("Consult the Inquiry’s notes")
  expect tab.count(css("[aria-pressed=true], details[open]")) == 2
  tab.type("Case number", "7")
  tab.press("enter")
  expect tab.count(css("[aria-pressed=true], details[open]")) == 0
}

test "a cook can be named in a browser that won't save anything" {
  tab = open_case(7)
  tab.set_storage_full(true)
  tab.click("Haboba Amna, No.\u{a0}10")
  expect tab.is_visible("You have named Haboba Amna. Read on.")
}
