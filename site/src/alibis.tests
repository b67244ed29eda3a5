// The second way to the cook, by what the households saw.
import test_tabs { BrowserTab, css, wait }
import ./reader {
  call_at_doors, knock_at, numbers, open_case, open_from_the_end, read_to, walk_the_doors,
}
import ./rules/clock { time_text }
import ./rules/evening { Evening }
import ./rules/kindnesses
import ./rules/sightings { Sighting }
import ./sight { can_read_all }
import ./story/script { Scene }

with test_tabs

const pots_of_1446 = "19:05, 19:15, 19:22, 19:32, 19:41, 19:46, 19:50 and 20:05"

// The lines of a statement, in order of time. Only those at the `marked` times are alibis.
fn statement_of(evening: Evening, door: Int, marked: Str = "") -> List<Text> {
  reported = sightings.gather(evening).filter(seen => seen.witness == door - 1)
  reported.sorted_by(seen => seen.minute).map(seen => {
    (cook, time) = (evening.households[seen.cook].family.cook, time_text(seen.minute))
    mark = if marked.contains(time) { " Alibi" } else { "" }
    "{cook} at {time}, {kindnesses.words(seen.kindness)}.{mark}"
  })
}

test "each card has the pots' times and two sightings, which are marked only from the loose ends on" {
  set_time_limit(5m)
  (scene, marked) = each((Scene.elimination, ""), (Scene.loose_ends, pots_of_1446))
  tab = open_case(1446)
  read_to(tab, scene)
  knock_at(tab, 1)
  var alibis = 0
  walk_the_doors(tab, door => {
    expect tab.has_text(
      css("#call"),
      "in her kitchen whenever an unrecorded dish was set on the table",
    )
    expect tab.texts(css("#call .pot-times")) == [pots_of_1446]
    expect tab.texts(css(".sightings li")) == statement_of(Evening(1446), door, marked: marked)
    alibis += tab.count(css(".sightings .verdict"))
  })

  expect alibis == if scene == :loose_ends { 11 } else { 0 }
}

fn unrecorded_helpings(tab: BrowserTab) -> List<Text> {
  tab.texts(css(".parcels li")).filter(line => line.contains("unrecorded pot"))
}

test "her own card and window say nothing until the reveal, or after scrolling back from it" {
  set_time_limit(2m)
  pots: List<Text> = [
    "40 helpings (Mint) from the unrecorded pot of 19:41",
    "25 helpings (Mint) from the unrecorded pot of 19:46",
    "9 helpings (Mint) from the unrecorded pot of 19:22",
  ]
  tab = open_case(1446)
  read_to(tab, :invitation)
  knock_at(tab, 8)
  at_first = tab.texts(css("#call, .speech"))
  expect tab.count(css(".parcels li")) == 6 and unrecorded_helpings(tab) == pots
  expect tab.texts(css(".parcels li:has(.verdict) button > b:first-child")) == ["18 dates"]
  expect tab.count(css(".steam, .way-out")) == 0

  read_to(tab, :accounts)
  knock_at(tab, 8)
  expect unrecorded_helpings(tab) == pots.map(pot => "{pot}, which came from Lalla Zohra’s window")
  expect tab.texts(css(".parcels li:has(.verdict) button > b:first-child")) == ["18 dates"]
  expect tab.texts(css(".sightings li")) == statement_of(Evening(1446), 8, marked: pots_of_1446)

  read_to(tab, :invitation)
  knock_at(tab, 8)
  expect tab.texts(css("#call, .speech")) == at_first and tab.count(css(".steam, .way-out")) == 0
}

test "the finding remarks that she alone had no alibi" {
  expect open_case(7).has_text(css("#scene-finding"), "She alone had no alibi.")
}

// Each row of the open notebook, as the cook, the time, the kindness and the witness.
fn notebook_rows(tab: BrowserTab) -> List<List<Text>> {
  cells = tab.texts(css(".notebook tbody tr > *"))
  List.filled_by(cells.size / 4, row => cells[4 * row..4 * row + 4].map(cell => cell))
}

fn minute_of(time: Str) -> Int {
  (hours, minutes) =
    (time[..2].to_int() else panic("a time"), time[3..5].to_int() else panic("a time"))
  60 * hours + minutes
}

// Does what a patient reader would, from the notebook alone.
fn cooks_without_an_alibi(tab: BrowserTab) -> List<Text> {
  (rows, pots) = (notebook_rows(tab), tab.texts(css(".notebook .pot-times"))[0])
  cleared = rows.filter(row => pots.contains(row[1])).map(row => row[0])
  expect cleared.size == 11
  Set.of(rows.map(row => row[0])).keys().filter(cook => not cleared.has(cook))
}

test "after twelve calls the notebook leaves only Lalla Zohra, but marks nothing until the reveal" {
  set_time_limit(3m)
  evening = Evening(1446)
  tab = open_case(1446)
  read_to(tab, :invitation)
  call_at_doors(tab)
  tab.click("Back to the report")
  tab.click("Read your notebook")
  expect tab.texts(css(".notebook .pot-times, .remaining")) == [pots_of_1446, "No doors remain."]
  rows = notebook_rows(tab)
  in_order = sightings.gather(evening).sorted_by(seen => (seen.cook, seen.minute))
  expected: List<List<Text>> = in_order.map(seen => [
    "{evening.households[seen.cook].family.cook}, No. {seen.cook + 1}",
    time_text(seen.minute),
    "{kindnesses.words(seen.kindness)}",
    "No. {seen.witness + 1}",
  ])
  expect rows == expected
  expect numbers(tab, ".notebook tbody tr > :first-child") == List.filled_by(24, row => row / 2 + 1)
  expect cooks_without_an_alibi(tab) == ["Lalla Zohra, No. 8"]
  arrivals = "{pots_of_1446.replace(" and", ",")}, 19:03, 19:11, 19:34, 19:35, 19:44, 19:52, 19:56"
  for arrival in arrivals.split_text(", ") {
    expect rows[14..16].all(row => (minute_of(row[1]) - minute_of(arrival)).abs() >= 2)
  }

  tab.click("Close")
  expect reader.stamped_doors(tab).sorted() == [1, 3, 7, 10]
  tab.click("Lalla Zohra, No.\u{a0}8")
  expect tab.is_visible("You have named Lalla Zohra. Read on.")

  read_to(tab, :loose_ends)
  knock_at(tab, 2)
  tab.click("Notebook")
  expect notebook_rows(tab).map(row => row[1])
    == rows.map(row => if pots_of_1446.contains(row[1]) { "{row[1]} Alibi" } else { row[1] })
}

// Returns the door behind each sighting, in order, and then the doors that remain.
fn read_notebook(tab: BrowserTab) -> (List<Int>, List<Int>) {
  wait(100ms)
  read_to(tab, :invitation)
  tab.click("Read your notebook")
  heard_at = numbers(tab, ".notebook tbody tr > :last-child").sorted()
  remaining = numbers(tab, ".remaining button")
  expect tab.has_text(css(".remaining"), "{remaining.size} doors remain")
  tab.click("Close")
  (heard_at, remaining)
}

test "each case has its own notebook, which lasts until that case is opened again" {
  set_time_limit(3m)
  empty = (List<Int>(), List.filled_by(12, house => house + 1))
  two_doors: (List<Int>, List<Int>) = ([3, 3, 7, 7], [1, 2, 4, 5, 6, 8, 9, 10, 11, 12])
  tab = open_case(8)
  read_to(tab, :invitation)
  for door in [3, 7, 3] { knock_at(tab, door) }
  tab.press("escape")
  expect read_notebook(tab) == two_doors
  tab.reload()
  expect read_notebook(tab) == two_doors
  tab.visit("/?seed=9")
  expect read_notebook(tab) == empty
  tab.back()
  expect read_notebook(tab) == two_doors

  read_to(tab, :recommendations)
  tab.click("Open the case")
  expect read_notebook(tab) == empty
  tab.back()
  expect read_notebook(tab) == two_doors

  open_from_the_end(tab, 8)
  expect read_notebook(tab) == empty
}

test "the notebook starts empty, counts down to the last door, and closes onto the same card" {
  set_time_limit(3m)
  tab = open_case(1446)
  read_to(tab, :invitation)
  tab.click("Read your notebook")
  expect tab.texts(css(".remaining"))[0].starts_with("12 doors remain:")
  expect tab.is_visible(
    "Nothing yet. Knock at a door, and the household will tell you whom it saw."
  )

  tab.click("Close")
  call_at_doors(tab, last: 11)
  tab.click("Notebook")
  expect tab.texts(css(".remaining")) == ["1 door remains: No. 12"]
  expect notebook_rows(tab).size == 22

  tab.click("Close")
  expect tab.texts(css("#call h2")) == ["Nermin Teyze, No. 11"] and tab.is_focused("Notebook")
  tab.click("Knock at a door")
  expect tab.count(css("dialog")) == 1
  tab.click("Close")
  expect tab.count(css("dialog")) == 0 and tab.is_focused("Knock at a door")
  expect tab.texts(css("#call h2")) == ["Nermin Teyze, No. 11"]
}

test "the notebook leads to a door that remains, even in a browser that won't save anything" {
  set_time_limit(2m)
  tab = open_case(8)
  read_to(tab, :invitation)
  caption = tab.bounding_box(css("#scene-invitation"))
  tab.set_storage_full(true)
  for (opener, door) in [("Read your notebook", 5), ("Notebook", 11)] {
    tab.click(opener)
    tab.click("No.\u{a0}{door}")
    expect numbers(tab, "#call h2") == [door] and tab.is_focused(css("#call-notes"))
  }

  tab.click("Notebook")
  expect numbers(tab, ".notebook tbody tr > :last-child").sorted() == [5, 5, 11, 11]
  tab.press("escape")
  expect numbers(tab, "#call h2") == [11]
  tab.press("escape")
  expect tab.bounding_box(css("#scene-invitation")) == caption
}

test "on a phone and in the smallest window, all of a card and of the full notebook can be read" {
  set_time_limit(5m)
  window = each((390, 800), (400, 240))
  tab = open_case(2718)
  read_to(tab, :invitation)
  tab.resize(window.0, window.1)
  call_at_doors(tab)
  caption = tab.bounding_box(css("#scene-invitation"))
  expect can_read_all(tab, "#call-notes", "#call-notes :is(p, tr, h3, li)", window)

  tab.click("Notebook")
  pots = tab.bounding_box(css(".notebook .pot-times"))
  expect can_read_all(tab, ".notebook .scrolling", ".notebook tr", window)
  expect pots.y > 0.0 and tab.bounding_box(css(".notebook .pot-times")) == pots
  times = numbers(tab, ".notebook .pot-times")
  expect times[..2] + times[14..] == [19, 4, 20, 2]
  expect cooks_without_an_alibi(tab) == ["Ayeeyo Hodan, No. 4"]

  // The next card starts at its top.
  tab.click("Close")
  tab.click(css("#call .before"))
  expect tab.bounding_box(css("#call .size")).y >= tab.bounding_box(css("#call-notes")).y
  expect tab.bounding_box(css("#scene-invitation")) == caption
}
