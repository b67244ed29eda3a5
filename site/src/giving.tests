// What a card says that its kitchen gave.
import test_tabs { BrowserTab, css }
import ./reader { knock_at, open_case, read_to, walk_the_doors }
import ./sight { can_read_all }

with test_tabs

fn gave(dates: Int, helpings: Int, loaves: Int, place: Str) -> Text {
  "Her kitchen gave the other households {dates} dates, {helpings} helpings and {loaves} loaves. "
    + "That puts her {place} on the street, and she apologises."
}

fn gift_at(tab: BrowserTab, door: Int) -> Text {
  knock_at(tab, door)
  tab.texts(css(".gift"))[0]
}

// Reads the sentences on all twelve cards, in the order of the doors.
fn every_gift(tab: BrowserTab) -> List<Text> {
  var found = List<Text>()
  knock_at(tab, 1)
  walk_the_doors(tab, _ => found.extend(tab.texts(css(".gift"))))
  found
}

fn place_in(sentences: Str) -> Text {
  rest = sentences.cut_text("That puts her ").1 else panic("every card has a place")
  rest.cut_text(" on the street").0
}

test "at the only door that's been called at, Mrs Brennan is 12th, between her table and her parcels" {
  tab = open_case(1446)
  read_to(tab, :dates_counted)
  expect gift_at(tab, 5)
    == "Her kitchen gave the other households 13 dates, 17 helpings and 11 loaves. That puts her 12th on the street, and she apologises."

  (table, gift) = (tab.bounding_box(css("#call table")), tab.bounding_box(css(".gift")))
  expect table.y + table.height <= gift.y
  expect tab.texts(css(".gift + h3")).map(title => title.lower_ascii()) == ["carried home"]
}

test "when the books balance, she's 1st, and two at joint 3rd are followed by 5th" {
  set_time_limit(2m)
  tab = open_case(1446)
  read_to(tab, :accounts)
  cards = every_gift(tab)
  expect cards[8 - 1] == gave(747, 757, 222, "1st") and cards[9 - 1] == gave(43, 42, 14, "2nd")
  expect cards[4 - 1] == gave(42, 36, 9, "joint 3rd")
  expect cards[12 - 1] == gave(34, 40, 13, "joint 3rd")
  expect cards[3 - 1] == gave(36, 37, 11, "5th")
  expect not cards.any(card => card.contains("4th"))
}

test "at the question, two at joint 9th are followed by 11th" {
  set_time_limit(2m)
  tab = open_case(2718)
  read_to(tab, :invitation)
  expect gift_at(tab, 2) == gave(13, 41, 11, "joint 9th")
  expect gift_at(tab, 12) == gave(21, 35, 9, "joint 9th")
  expect gift_at(tab, 11) == gave(23, 35, 5, "11th")
}

test "at the end of a report, each of the twelve cards has its place" {
  set_time_limit(2m)
  tab = open_case(8)
  read_to(tab, :recommendations)
  expect every_gift(tab).map(place_in).join(", ")
    == "joint 7th, joint 7th, 2nd, 1st, 12th, 4th, 9th, 11th, 10th, 6th, 3rd, 5th"
}

// No. 8 is the secret cook. Her figures are like anyone's, and no place is kept empty for her.
test "until the loose ends, and after scrolling back, the cards count only the declared dishes" {
  set_time_limit(3m)
  declared: List<Text> = [
    gave(22, 43, 11, "6th"),
    gave(22, 41, 12, "7th"),
    gave(36, 37, 11, "4th"),
    gave(42, 36, 9, "joint 2nd"),
    gave(13, 17, 11, "12th"),
    gave(14, 46, 14, "8th"),
    gave(18, 49, 10, "5th"),
    gave(8, 47, 13, "joint 9th"),
    gave(43, 42, 14, "1st"),
    gave(28, 31, 9, "joint 9th"),
    gave(19, 38, 8, "11th"),
    gave(34, 40, 13, "joint 2nd"),
  ]
  tab = open_case(1446)
  read_to(tab, :elimination)
  expect every_gift(tab) == declared

  read_to(tab, :loose_ends)
  expect gift_at(tab, 8) == gave(747, 757, 222, "1st")
  expect gift_at(tab, 10) == gave(28, 31, 9, "10th")

  read_to(tab, :discrepancy)
  expect gift_at(tab, 8) == declared[8 - 1] and gift_at(tab, 9) == declared[9 - 1]
}

test "on a phone and in the smallest window, her sentences and the rest of her card can be read" {
  set_time_limit(3m)
  window = each((390, 800), (400, 240))
  tab = open_case(2718)
  read_to(tab, :accounts)
  tab.resize(window.0, window.1)
  expect gift_at(tab, 4) == gave(703, 833, 215, "1st")
  expect can_read_all(tab, "#call-notes", "#call-notes :is(p, tr, h3, li)", window)
}
