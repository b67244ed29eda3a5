// Before the reveal, the only ways to the cook are through the three clues and the sightings'
// times.
import sim { always }
import test_tabs { BoundingBox, BrowserTab, css, wait }
import ./reader {
  knock_at, numbers, open_case, open_from_the_end, read_to, register_row, settles_at_the_title,
  walk_the_doors,
}
import ./rules/evening { Evening }
import ./rules/households { Household }
import ./rules/inquiry
import ./story/dossiers { dossier }
import ./story/script { Scene }

with test_tabs

// Each of these is drawn at the cook's house, or leads to it.
fn giveaways(seed: Int) -> List<Text> {
  house = ".house:nth-child({Evening(seed).culprit.house + 1})"
  [".beacon", ".loose-end", ".way-out", ".steam", "{house} .cook", "{house} .open"]
}

fn any_giveaway(seed: Int) -> Text { css(giveaways(seed).join(", ")) }

// Without this, the other tests would go on passing if a class were renamed.
test "the reveal draws each thing that the other tests look out for" {
  tab = open_case(7)
  read_to(tab, :loose_ends)
  expect giveaways(7)[..2].all(selector => tab.count(css(selector)) > 0)
  read_to(tab, :finding)
  expect giveaways(7)[2..].all(selector => tab.count(css(selector)) > 0)
}

test "with motion on, nothing points to her on the way to the reveal, or after scrolling back" {
  set_time_limit(5m)
  tab = open_case(8, is_still: false)
  tab.set_frame_rate(10)
  giveaway = any_giveaway(8)

  // This stops just short of where the ribbons are pulled, and lands between the scenes too.
  distance = tab.bounding_box(css("#scene-loose_ends")).y - 410.0
  steps = 3 * Int(Scene.loose_ends)
  always(
    () => tab.count(giveaway) == 0,
    () => {
      for _ in 0..steps {
        tab.scroll_by(css("#clock"), 0.0, (distance / F64(steps)).floor())
        wait(100ms)
      }
    },
  )

  expect tab.bounding_box(css("#scene-finding")).y > 800.0
  tab.scroll_by(css("#clock"), 0.0, 100.0)
  wait(100ms)
  expect tab.count(giveaway) > 0

  read_to(tab, :finding)
  read_to(tab, :invitation)
  expect tab.count(giveaway) == 0 and tab.count(css("#tableware .stamp")) == 4
}

test "the next case opens with its cook unknown, and is still so after Back and Forward" {
  set_time_limit(2m)
  tab = open_case(7, is_still: false)
  read_to(tab, :recommendations)
  tab.click("Open the case")
  expect tab.address() == "/?seed=8" and tab.count(any_giveaway(8)) == 0

  tab.back()
  read_to(tab, :recommendations)
  expect tab.count(any_giveaway(7)) > 0
  tab.forward()
  expect tab.address() == "/?seed=8" and tab.count(any_giveaway(8)) == 0
}

test "one Tab too many at the question doesn't show the answer" {
  tab = open_case(7)
  read_to(tab, :invitation)
  tab.press_in("Consult the Inquiry’s notes", "tab")
  wait(100ms)
  expect tab.count(any_giveaway(7)) == 0
}

test "opening the same case again doesn't leave the keyboard at the end of it" {
  tab = open_case(7)
  open_from_the_end(tab, 7)
  expect settles_at_the_title(tab)
  tab.press("space")
  wait(100ms)
  expect tab.count(any_giveaway(7)) == 0
}

test "no stop on the keyboard's way round the page shows the answer, in either direction" {
  set_time_limit(5m)
  (seed, key) = (each(7, 8), each("tab", "shift+tab"))
  tab = open_case(7)
  open_from_the_end(tab, seed)
  expect settles_at_the_title(tab)
  var has_reached_the_notes = false
  for _ in 0..20 {
    tab.press(key)
    wait(20ms)
    expect tab.count(any_giveaway(seed)) == 0
    if tab.is_focused("Consult the Inquiry’s notes") { has_reached_the_notes = true }
  }

  expect has_reached_the_notes
}

test "once the answer is known, Tab leads on to the next case" {
  tab = open_case(7)
  tab.focus("Consult the Inquiry’s notes")
  read_to(tab, :finding)
  for control in ["Case number", "Open the case"] {
    tab.press("tab")
    expect tab.is_focused(control)
  }
}

test "until the reader has had a turn, she's named just as often as the seven other suspects" {
  set_time_limit(3m)
  evening = Evening(each(7, 8))
  findings = inquiry.investigate(evening)
  suspects = evening.households.filter(household => not findings.is_false_lead(household.house))
  tab = open_case(evening.seed)
  for scene in Scene.all[..Int(Scene.elimination)] {
    read_to(tab, scene)
    shown = tab.texts(css("#tags, #stage, #scene-{scene.name}")).join(" ")
    expect is_even_handed(shown, suspects)
  }

  expect numbers(tab, ".choices button") == suspects.map(suspect => suspect.house + 1)
}

fn is_even_handed(shown: Str, suspects: [Household]) -> Bool {
  mentions = suspects.map(suspect => {
    // Mrs Brennan's name has her surname in it, which mustn't be counted twice.
    between = shown.split_text(suspect.family.cook).list()
    (between.size, between.join(" ").split_text(suspect.family.surname).list().size)
  })

  mentions.all(counts => counts == mentions[0])
}

test "just before the reveal, neither the register nor any unrecorded dish leads to her" {
  set_time_limit(5m)
  evening = Evening(7)
  tab = open_case(7)
  read_to(tab, :elimination)
  for index, dish in evening.dishes {
    if dish.declared_by is not none { continue }
    tab.click("Follow a dish")
    expect is_even_handed(tab.texts(css(".register"))[0], evening.households)

    tab.click(register_row(index + 1))
    expect tab.texts(css("#journey :is(h2, .origin)")) == [
      "An unrecorded {dish.recipe.label}",
      "{dish.amount} {dish.food.course.many} ({dish.food.label}), handed in by a child who did not stay.",
    ]
    expect is_even_handed(tab.texts(css("#journey"))[0], evening.households)
    expect tab.count(any_giveaway(7)) == 0
  }
}

// Where each piece of a house is on the screen, in several scenes.
fn house_as_seen(seed: Int, house: Int) -> List<List<BoundingBox>> {
  tab = open_case(seed)
  var views = List<List<BoundingBox>>()
  for scene in [Scene.waiting, :supper, :discrepancy, :invitation] {
    read_to(tab, scene)
    views.push(tab.bounding_boxes(css(".house:nth-child({house + 1}) *")))
  }

  tab.close()
  views
}

test "her house is cut from the same pieces as on an evening when she's innocent" {
  set_time_limit(2m)
  (guilty, other_evening) = (Evening(7).culprit, Evening(11))
  expect other_evening.households[guilty.house].family == guilty.family
  expect other_evening.culprit.family != guilty.family

  seen = house_as_seen(7, guilty.house)
  expect seen.all(pieces => pieces.size > 10) and seen == house_as_seen(11, guilty.house)
}

test "just before the reveal, a call at her door draws what a call at any other does" {
  set_time_limit(3m)
  evening = Evening(7)
  tab = open_case(7)
  read_to(tab, :elimination)
  knock_at(tab, 1)
  pieces = tab.count(css("#tableware *"))
  walk_the_doors(tab, door => {
    expect tab.count(css("#tableware *")) == pieces and tab.count(css(".open")) == 2
    expect tab.texts(css(".speech")) == [dossier(evening.households[door - 1].family).statement]
    expect not tab.has_text(css("#call"), "window") and not tab.has_text(css("#call"), "Alibi")
  })
}

test "a nudge into the reveal ends a call, and doesn't give the answer on its card" {
  tab = open_case(7, is_still: false)
  read_to(tab, :elimination, eye_level: 20.0)
  knock_at(tab, Evening(7).culprit.house + 1)
  gift = tab.texts(css(".gift"))
  expect gift.size == 1
  always(
    () => tab.count(css(".steam, .sightings .verdict")) == 0
      and tab.texts(css(".gift")).all(shown => [shown] == gift),
    () => {
      tab.scroll_by(css("#clock"), 0.0, 40.0)
      wait(100ms)
    },
  )

  expect tab.count(css("#call")) == 0 and tab.texts(css("figcaption b")) == ["Exhibit B, continued"]
}
