// Calling at a door, and the household's account.
import test_tabs { BrowserTab, css, wait }
import ./reader {
  follow, front_door, is_following, knock_at, numbers, on_table, open_case, open_window, press_at,
  read_to, stamped_doors, tab_to, time_shown, under_chart, walk_the_doors,
}
import ./rules/clock { time_text }
import ./rules/evening { Evening }
import ./rules/menu { Course }
import ./story/script { Scene }

with test_tabs

fn is_calling_at(tab: BrowserTab, door: Int) -> Bool {
  numbers(tab, "#call h2") == [door] and open_window(tab) == door and time_shown(tab) == "21:00"
}

test "doors don't answer until the discrepancy, and then the call is at 21:00" {
  tab = open_case(1446, is_still: each(true, false))
  read_to(tab, :supper)
  (x, y) = reader.middle(tab.bounding_box(front_door(9)))
  press_at(tab, css("#stage"), x, y)
  expect tab.count(css("#call, .cook")) == 0 and not tab.is_visible("Knock at a door")

  // With motion on, the clock hasn't reached 21:00 this early in the scene.
  read_to(tab, :discrepancy, eye_level: 750.0)
  tab.click(front_door(8))
  expect is_calling_at(tab, 8)
}

test "the 5 under the chart calls on Mrs Brennan, and Escape goes back with nobody stamped" {
  tab = open_case(1446)
  read_to(tab, :dates_counted)
  caption = tab.bounding_box(css("#scene-dates_counted"))
  tab.click(under_chart(5))
  expect is_calling_at(tab, 5) and tab.has_text(css("#call h2"), "Mrs Brennan")
  expect tab.count(css("#exhibit")) == 0 and not tab.is_visible("Rather a lot remains")
  expect numbers(tab, "#call .size") == [21]
  expect tab.texts(css("#call tbody tr > *"))
    == ["dates", "36", "41", "39", "helpings", "41", "39", "46", "loaves", "12", "11", "18"]
  expect tab.texts(css(".parcels li")) == [
    "39 dates (Sukkari) from the unrecorded plate of 19:35",
    "24 helpings (Mint) from her own colcannon, returned",
    "18 helpings (Chilli) from Ayeeyo Hodan’s sambuus",
    "4 helpings (Chilli) from Auntie Nasreen’s biryani",
    "18 loaves (Flatbread) from the unrecorded basket of 19:34",
  ]

  tab.press("escape")
  expect tab.count(css("#call, .cook, .stamp")) == 0 and tab.is_visible("Rather a lot remains")
  expect tab.bounding_box(css("#scene-dates_counted")) == caption
}

// This goes back to the dishes, and lists a household's parcels as the reader should see them.
fn parcel_lines(evening: Evening, house: Int) -> List<Text> {
  var lines = List<Text>()
  for course in Course.all {
    for amount in reverse 1..200 {
      for dish in evening.dishes {
        if dish.food.course != course { continue }
        if not dish.parcels.any(parcel => parcel.house == house and parcel.amount == amount) {
          continue
        }

        source = match dish.declared_by {
          some(maker) if maker == house => "her own {dish.recipe.label}, returned"
          some(maker) => "{evening.households[maker].family.cook}’s {dish.recipe.label}"
          none =>
            "the unrecorded {dish.recipe.label.cut(' ').0} of {time_text(dish.stops[0].minute)}"
        }

        lines.push("{course.counted(amount)} ({dish.food.label}) from {source}")
      }
    }
  }

  lines
}

test "a card leads next door as far as the street goes, and each has its own household's records" {
  set_time_limit(3m)
  evening = Evening(each(7, 4646))
  tab = open_case(evening.seed)
  read_to(tab, :elimination)
  stamped = stamped_doors(tab)
  tab.click(under_chart(1))
  walk_the_doors(tab, door => {
    (house, household) = (door - 1, evening.households[door - 1])
    expect is_calling_at(tab, door) and stamped_doors(tab) == stamped
    expect numbers(tab, "#call :is(.before, .after)")
      == [door - 1, door + 1].filter(next => 1 <= next <= 12)
    expect numbers(tab, "#call .size") == [household.people]
    expect numbers(tab, "#call tbody tr > *") == Course.all.flat_map(course => [
      household.brings.of_course(course),
      household.appetite.of_course(course),
      evening.dishes
        .filter(dish => dish.food.course == course)
        .flat_map(dish => dish.parcels)
        .sum(parcel => if parcel.house == house { parcel.amount } else { 0 }),
    ])
    expect tab.texts(css(".parcels li")) == parcel_lines(evening, house)
  })

  tab.click(css("#call .before"))
  expect is_calling_at(tab, 11)
}

test "the button, Escape, scrolling and another case each end a call" {
  set_time_limit(2m)
  tab = open_case(7)
  read_to(tab, :recommendations)
  tab.click("Open the case")
  read_to(tab, :bread)
  tab.click(under_chart(3))
  expect is_calling_at(tab, 3)

  match each(0, 1, 2, 3) {
    0 => tab.click("Back to the report")
    1 => tab.press("escape")
    2 => read_to(tab, :bread, eye_level: 200.0)
    else => {
      tab.back()
      tab.forward()
    }
  }

  wait(100ms)
  expect tab.count(css("#call, .cook")) == 0 and tab.is_visible("Exhibit C: the bread")
  expect tab.texts(css("figcaption b")) == ["Exhibit C: every loaf"]
}

test "a nudge back to where doors don't answer ends a call" {
  tab = open_case(1446)
  read_to(tab, :discrepancy, eye_level: 780.0)
  tab.click(front_door(7))
  expect is_calling_at(tab, 7)
  tab.scroll_by(css("#clock"), 0.0, -40.0)
  wait(100ms)
  expect tab.count(css("#call")) == 0
}

test "with motion on, a call glides to its house and back, and the reader's place stays put" {
  set_time_limit(2m)
  tab = open_case(7, is_still: false)
  tab.set_frame_rate(10)
  read_to(tab, :first_lead)
  (caption, houses) =
    (tab.bounding_box(css("#scene-first_lead")), tab.bounding_boxes(css(".house")))
  lead = open_window(tab)
  other = if lead == 12 { 11 } else { lead + 1 }
  tab.click(front_door(lead))
  tab.click("Next door, No.\u{a0}{other}")
  wait(2s)
  expect is_calling_at(tab, other) and stamped_doors(tab) == [lead]
  expect 500.0 < tab.bounding_box(css(".cook")).x < 1100.0

  tab.click("Back to the report")
  wait(2s)
  expect open_window(tab) == lead and tab.bounding_box(css("#scene-first_lead")) == caption
  expect tab.bounding_boxes(css(".house")).map(house => house.x) == houses.map(house => house.x)
}

test "a dish keeps its own tap during a call, and a door takes one during a journey" {
  evening = Evening(1446)
  index = evening.dishes.find_where(dish => dish.last_stop().place.house == 4) else panic("some do")
  tab = open_case(1446)
  read_to(tab, :dates_counted)
  tab.click(under_chart(5))
  tab.click(css(on_table(index)))
  expect tab.count(css("#call, .cook")) == 0
  expect is_following(tab, evening.dishes[index])

  tab.click(front_door(5))
  expect tab.count(css("#journey")) == 0 and is_calling_at(tab, 5)
}

test "at the finding, only she says that it was nothing" {
  tab = open_case(1446)
  read_to(tab, :finding)
  tab.click(front_door(8))
  expect tab.texts(css(".speech")) == ["It was nothing, really."]
  tab.click(css("#call .after"))
  expect tab.texts(css(".speech")) == ["You’re not leaving?"] and tab.count(css(".steam")) == 0
}

test "at the recommendations she's at her window with her pots, and only a call dims the street" {
  tab = open_case(1446)
  read_to(tab, :recommendations)
  for is_calling in [false, true] {
    if is_calling { knock_at(tab, 8) }
    expect open_window(tab) == 8 and tab.count(css(".dish:has(.steam)")) == 2
    expect tab.texts(css(".speech")) == ["Don’t tell your mother."]
    expect tab.count(css(".offstage")) == if is_calling { 1 } else { 0 }
  }
}

test "any door can be called at by keyboard alone, and the arrow keys then stay in the card" {
  set_time_limit(2m)
  tab = open_case(1446)
  tab.resize(800, 380)
  read_to(tab, :discrepancy, eye_level: 190.0)
  caption = tab.bounding_box(css("#scene-discrepancy"))
  tab_to(tab, "Knock at a door")
  tab.press("enter")
  expect numbers(tab, ".door-list button") == List.filled_by(12, house => house + 1)

  tab_to(tab, "Ayeeyo Hodan, No.\u{a0}1")
  tab.press("enter")
  expect is_calling_at(tab, 1) and tab.is_focused(css("#call-notes"))
  expect tab.texts(css("#call :is(.before, .after)")) == ["No. 2"]
  tab.press("down")

  tab_to(tab, "Next door, No.\u{a0}2")
  for door in [2, 3] {
    tab.press("enter")
    expect is_calling_at(tab, door)
  }

  tab.press("escape")
  wait(100ms)
  expect tab.count(css("#call")) == 0 and tab.bounding_box(css("#scene-discrepancy")) == caption
}

test "Escape closes the list of doors and not the call, and a door can be picked during one" {
  tab = open_case(1446)
  read_to(tab, :bread)
  knock_at(tab, 12)
  tab.click("Knock at a door")
  tab.press("escape")
  expect tab.count(css(".doors")) == 0 and is_calling_at(tab, 12)
  knock_at(tab, 4)
  expect is_calling_at(tab, 4) and tab.is_focused(css("#call-notes"))
}

test "a parcel leads to its dish's journey, and what that sent home leads to another door" {
  set_time_limit(2m)
  tab = open_case(1446)
  read_to(tab, :discrepancy)
  knock_at(tab, 1)
  tab_to(tab, "66 helpings (Mint) from the unrecorded pot of 19:32")
  tab.press("enter")
  expect tab.count(css("#call")) == 0 and tab.is_focused(css("#journey"))
  expect tab.texts(css("#journey h2, #stop-0 time")) == ["An unrecorded pot", "19:32"]
  expect numbers(tab, "#journey .origin") == [107]
  expect numbers(tab, ".fate button") == numbers(tab, ".fate")[1..]

  tab_to(tab, "9 to No.\u{a0}2")
  tab.press("enter")
  expect is_calling_at(tab, 2) and tab.has_text(css("#call h2"), "Ibu Ratna")
  expect tab.count(css("#journey")) == 0 and tab.is_focused(css("#call-notes"))
}

test "what a journey sent home reads the same before doors answer, but leads nowhere" {
  tab = open_case(1446)
  var fates = List<List<Text>>()
  for scene in [Scene.supper, :discrepancy] {
    read_to(tab, scene)
    follow(tab, "Ayeeyo Hodan’s sambuus")
    fates.push(tab.texts(css(".fate")))
    expect (tab.count(css(".fate button")) > 0) == (scene == :discrepancy)
  }

  expect fates[0] == fates[1]
}
