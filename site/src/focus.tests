// After a call or a journey, the keyboard goes on from the button that began it.
import random
import test_tabs { BrowserTab, css, wait }
import ./reader { open_case, read_to, tab_to }

with test_tabs

test "Escape goes back to the notebook's button, after two doors and a dish" {
  set_time_limit(2m)
  tab = open_case(1446)
  read_to(tab, :invitation)
  tab_to(tab, "Read your notebook")
  report = tab.bounding_box(css("#report"))
  tab.press("enter")
  for control in ["No.\u{a0}1", "Next door, No.\u{a0}2", css(".parcels li:first-child button")] {
    tab.press_in(control, "enter")
  }

  expect tab.count(css("#journey")) == 1
  tab.press("escape")
  wait(100ms)
  expect tab.is_focused("Read your notebook") and tab.bounding_box(css("#report")) == report
  tab.press("tab")
  expect tab.is_focused("Consult the Inquiry’s notes")
}

test "a call goes back to \"Knock at a door\", and then a journey to \"Follow a dish\"" {
  set_time_limit(2m)
  tab = open_case(1446)
  read_to(tab, :bread)
  report = tab.bounding_box(css("#report"))
  tab_to(tab, "Knock at a door")
  for control in ["Knock at a door", "Mrs Brennan, No.\u{a0}5", "Back to the report"] {
    tab.press_in(control, "enter")
  }

  expect tab.is_focused("Knock at a door")
  tab.press("tab")
  expect tab.is_focused("Follow a dish")

  tab.press("enter")
  tab.press_in("Alhaja Bisi’s jollof rice", "enter")
  tab.press("escape")
  wait(100ms)
  expect tab.is_focused("Follow a dish") and tab.bounding_box(css("#report")) == report
}

// Each button that can begin a call or a journey, and the first choice in the list that it opens.
const openers: List<(Text, Text)> = [
  ("Read your notebook", ".remaining button:first-of-type"),
  ("Knock at a door", ".door-list button:first-child"),
  ("Follow a dish", ".register tbody tr:first-child button"),
]

fn choose_from(tab: BrowserTab, list: (Text, Text)) {
  tab.press_in(list.0, "enter")
  tab.press_in(css(list.1), "enter")
}

// Goes on to another door or dish, by one of the five ways that an open card allows.
fn wander(tab: BrowserTab, way: Int) {
  is_calling = tab.count(css("#call")) == 1
  match way {
    0 => choose_from(tab, openers[1])
    1 => choose_from(tab, openers[2])
    2 if is_calling => choose_from(tab, ("Notebook", openers[0].1))
    3 if is_calling => tab.press_in(css("#call :is(.after, .before:not(:has(~ .after)))"), "enter")
    else => tab.press_in(css(".parcels li:first-child button, .fate button:first-of-type"), "enter")
  }
}

test "whatever comes between, the button that began it gets the focus, and the report stays put" {
  set_time_limit(5m)
  window = each((1280, 800), (390, 800), (400, 240))
  var rng = random.new(window.0)
  tab = open_case(1446)
  read_to(tab, :invitation)
  tab.resize(window.0, window.1)
  for ending in ["escape", "enter"] {
    for opener in openers {
      choose_from(tab, opener)
      report = tab.bounding_box(css("#report"))
      for _ in 0..rng.below(4) { wander(tab, rng.below(5)) }
      tab.press_in("Back to the report", ending)
      expect tab.count(css("aside")) == 0 and tab.is_focused(opener.0)
      expect tab.bounding_box(css("#report")) == report
    }
  }
}

test "the report stays put even if a nudge has left the notebook's button out of sight" {
  tab = open_case(1446)
  read_to(tab, :invitation)
  button = tab.bounding_box("Read your notebook")
  tab.scroll_by(css("#clock"), 0.0, button.y + button.height - 780.0)
  choose_from(tab, openers[0])
  tab.scroll_by(css("#clock"), 0.0, -100.0)
  report = tab.bounding_box(css("#report"))
  tab.press("escape")
  expect tab.is_focused("Read your notebook") and tab.bounding_box("Read your notebook").y > 800.0
  expect tab.bounding_box(css("#report")) == report
}

test "once the reader has scrolled on, a later call has nothing to do with that button" {
  tab = open_case(1446)
  read_to(tab, :invitation)
  choose_from(tab, openers[0])
  read_to(tab, :bread)
  tab.click(reader.under_chart(3))
  tab.press("escape")
  expect tab.count(css("#call, button:focus")) == 0

  choose_from(tab, openers[2])
  read_to(tab, :pots)
  choose_from(tab, openers[1])
  tab.press("escape")
  expect tab.is_focused("Knock at a door")
}
