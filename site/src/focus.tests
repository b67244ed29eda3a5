// After a call or a journey, the keyboard goes on from the button that began it.
import test_tabs { css, wait }
import ./reader { open_case, read_to, tab_to }

with test_tabs

test "Escape goes back to the notebook's button, after two doors and a dish" {
  set_time_limit(2m)
  tab = open_case(1446)
  read_to(tab, :invitation)
  tab_to(tab, "Read your notebook")
  report = tab.bounding_box(css("#report"))
  tab.press("enter")
  for control in ["No.\u{a0}1", "Next door, No.\u{a0}2", css(".parcels li:first-child button")] {
    tab.press_in(control, "enter")
  }

  expect tab.count(css("#journey")) == 1
  tab.press("escape")
  wait(100ms)
  expect tab.is_focused("Read your notebook") and tab.bounding_box(css("#report")) == report
  tab.press("tab")
  expect tab.is_focused("Consult the Inquiry’s notes")
}

test "a call goes back to \"Knock at a door\", and then a journey to \"Follow a dish\"" {
  set_time_limit(2m)
  tab = open_case(1446)
  read_to(tab, :bread)
  report = tab.bounding_box(css("#report"))
  tab_to(tab, "Knock at a door")
  for control in ["Knock at a door", "Mrs Brennan, No.\u{a0}5", "Back to the report"] {
    tab.press_in(control, "enter")
  }

  expect tab.is_focused("Knock at a door")
  tab.press("tab")
  expect tab.is_focused("Follow a dish")

  tab.press("enter")
  tab.press_in("Alhaja Bisi’s jollof rice", "enter")
  tab.press("escape")
  wait(100ms)
  expect tab.is_focused("Follow a dish") and tab.bounding_box(css("#report")) == report
}
