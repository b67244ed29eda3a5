// A key that's meant for a card never moves the report, or gives the cook away.
import test_tabs { BrowserTab, css, wait }
import ./reader { follow, knock_at, open_case, press_at, read_to, stamped_doors }
import ./sight { shows }

with test_tabs

const dates = "Ayeeyo Hodan’s plate of dates"

test "after going next door, End and the other keys scroll the card" {
  tab = open_case(1446)
  read_to(tab, :invitation)
  question = tab.bounding_box(css("#scene-invitation"))
  knock_at(tab, 3)
  tab.click("Next door, No.\u{a0}4")
  tab.press("end")
  wait(100ms)
  expect tab.texts(css("#call h2")) == ["Alhaja Bisi, No. 4"]
  expect shows(tab, "#call-notes", ".sightings li:last-child")
  expect not shows(tab, "#call-notes", ".size")

  for key in ["pagedown", "down", "home"] { tab.press(key) }
  expect shows(tab, "#call-notes", ".size")
  tab.press("escape")
  expect tab.bounding_box(css("#scene-invitation")) == question and stamped_doors(tab).size == 4
}

test "End shows what a journey sent home as soon as it has opened, and the wheel still ends it" {
  set_time_limit(2m)
  tab = open_case(1446, is_still: each(true, false))
  tab.set_frame_rate(10)
  read_to(tab, :invitation)
  question = tab.bounding_box(css("#scene-invitation"))
  follow(tab, dates)
  tab.press("end")

  // With motion on, the dish reaches more of its stops meanwhile.
  wait(5s)
  expect tab.count(css("#journey")) == 1 and shows(tab, ".custody", ".fate")
  tab.click("Back to the report")
  expect tab.bounding_box(css("#scene-invitation")) == question

  follow(tab, dates)
  tab.scroll_by(css("#stage"), 0.0, 800.0)
  wait(100ms)
  expect tab.count(css("#journey")) == 0
}

// Each leaves a card open, and the focus somewhere else.
type LastPress =
  | listed_door
  | door_number
  | next_door
  | last_door
  | heading
  | street
  | closed_notebook
  | closed_register
  | parcel
  | listed_dish
  | stop
  | sent_home

fn open_card(tab: BrowserTab, last: LastPress) {
  match last {
    :door_number => tab.click(reader.under_chart(11))
    :listed_dish | :stop | :sent_home => follow(tab, dates)
    else => knock_at(tab, 11)
  }

  match last {
    :next_door => tab.click(css("#call .before"))
    :last_door => tab.click(css("#call .after"))
    :heading => tab.click(css("#call h2"))
    :street => press_at(tab, css("#stage"), 780.0, 60.0)
    :closed_notebook | :closed_register => {
      tab.click(if last == :closed_notebook { "Notebook" } else { "Follow a dish" })
      tab.press("escape")
    }
    :parcel => tab.click(css(".parcels li:first-child button"))
    :stop => tab.click(css("#stop-1 button"))
    :sent_home => tab.click(css(".fate button:first-of-type"))
    :listed_door | :door_number | :listed_dish => {}
  }
}

// How far the open card's list is scrolled, and how far it could be.
fn scrolled(tab: BrowserTab) -> (F64, F64) {
  frame = tab.bounding_box(css("#call-notes, .custody"))
  parts = tab.bounding_boxes(css(":is(#call-notes, .custody) > *"))
  (first, last) = (parts[0], parts[parts.size - 1])
  (frame.y - first.y, last.y + last.height - first.y - frame.height)
}

fn open_question() -> BrowserTab {
  tab = open_case(1446)
  tab.resize(800, 340)
  read_to(tab, :invitation, eye_level: 170.0)
  tab
}

test "whatever was pressed last, each key that scrolls moves the card and never the report" {
  set_time_limit(5m)
  tab = open_question()
  report = tab.bounding_box(css("#report"))
  open_card(tab, LastPress.all[each(0..LastPress.all.size)])
  page = tab.bounding_box(css("#call-notes, .custody")).height
  var pairs: List<(Text, Text)> = [("down", "up"), ("pagedown", "pageup")]
  if tab.count(css("button:focus")) == 0 { pairs.push(("space", "shift+space")) }

  // At either end of the card, a key that would go further does nothing.
  for (end, start) in [("end", "home"), ("ctrl+end", "ctrl+home")] {
    tab.press(end)
    for (forward, _) in pairs { tab.press(forward) }
    expect tab.bounding_box(css("#report")) == report
    (at, furthest) = scrolled(tab)
    expect furthest > 0.0 and (at - furthest).abs() < 1.0

    tab.press(start)
    for (_, back) in pairs { tab.press(back) }
    expect tab.bounding_box(css("#report")) == report and scrolled(tab).0 == 0.0
  }

  for (forward, back) in pairs {
    tab.press(forward)
    expect 0.0 < scrolled(tab).0 <= page - 20.0
    tab.press(back)
    expect tab.bounding_box(css("#report")) == report and scrolled(tab).0 == 0.0
  }
}

test "Space presses a card's button, and an open notebook or list keeps its own keys" {
  set_time_limit(2m)
  tab = open_question()
  report = tab.bounding_box(css("#report"))
  knock_at(tab, 1)
  for door in 2..=8 {
    tab.press_in(css("#call .after"), "space")
    expect reader.numbers(tab, "#call h2") == [door]
  }

  for (button, first_line) in [("Notebook", ".remaining"), ("Follow a dish", ".register tbody")] {
    tab.press_in(button, "space")
    line = tab.bounding_box(css(first_line))
    for key in ["down", "pagedown", "end", "end"] { tab.press(key) }
    expect tab.bounding_box(css(first_line)).y < line.y
    tab.press("escape")
    expect tab.bounding_box(css("#report")) == report and scrolled(tab).0 == 0.0
  }

  tab.press_in("Back to the report", "space")
  expect tab.count(css("#call")) == 0 and tab.bounding_box(css("#report")) == report
}

test "a journey's list goes back to the dish's stop at Play, or when it's opened again" {
  set_time_limit(2m)
  tab = open_question()
  follow(tab, dates)
  tab.click("Play")
  tab.click("Pause")
  for is_reopened in [false, true] {
    tab.press(if is_reopened { "home" } else { "end" })
    if is_reopened { follow(tab, dates) } else { tab.click("Play") }
    expect shows(tab, ".custody", "[aria-current]")
  }
}
