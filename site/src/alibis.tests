// The second way to the cook, by what the households saw.
import test_tabs { BrowserTab, css, wait }
import ./reader { knock_at, numbers, open_case, read_to }
import ./rules/clock { time_text }
import ./rules/evening { Evening }
import ./rules/kindnesses
import ./rules/sightings { Sighting }
import ./story/script { Scene }

with test_tabs

const pots_of_1446 = "19:05, 19:15, 19:22, 19:32, 19:41, 19:46, 19:50 and 20:05"

// The lines of a statement, in order of time. Only those at the `marked` times are alibis.
fn statement_of(evening: Evening, door: Int, marked: Str = "") -> List<Text> {
  reported = sightings.gather(evening).filter(seen => seen.witness == door - 1)
  reported.sorted_by(seen => seen.minute).map(seen => {
    (cook, time) = (evening.households[seen.cook].family.cook, time_text(seen.minute))
    mark = if marked.contains(time) { " Alibi." } else { "" }
    "{cook} at {time}, {kindnesses.words(seen.kindness)}.{mark}"
  })
}

test "each card has the pots' times and two sightings, which are marked only from the loose ends on" {
  set_time_limit(5m)
  (scene, marked) = each((Scene.elimination, ""), (Scene.loose_ends, pots_of_1446))
  tab = open_case(1446)
  read_to(tab, scene)
  knock_at(tab, 1)
  var alibis = 0
  for door in 1..=12 {
    expect tab.has_text(
      css("#call"),
      "in her kitchen whenever an unrecorded dish was set on the table",
    )
    expect tab.texts(css("#call .pot-times")) == [pots_of_1446]
    expect tab.texts(css(".sightings li")) == statement_of(Evening(1446), door, marked: marked)
    alibis += tab.count(css(".sightings .verdict"))
    if door < 12 { tab.click(css("#call .after")) }
  }

  expect alibis == if scene == :loose_ends { 11 } else { 0 }
}

fn unrecorded_helpings(tab: BrowserTab) -> List<Text> {
  tab.texts(css(".parcels li")).filter(line => line.contains("unrecorded pot"))
}

test "her own card and window say nothing until the reveal, or after scrolling back from it" {
  set_time_limit(2m)
  pots: List<Text> = [
    "40 helpings (Mint) from the unrecorded pot of 19:41",
    "25 helpings (Mint) from the unrecorded pot of 19:46",
    "9 helpings (Mint) from the unrecorded pot of 19:22",
  ]
  tab = open_case(1446)
  read_to(tab, :invitation)
  knock_at(tab, 8)
  at_first = tab.texts(css("#call, .speech"))
  expect tab.count(css(".parcels li")) == 6 and unrecorded_helpings(tab) == pots
  expect tab.texts(css(".parcels li:has(.verdict) button > b:first-child")) == ["18 dates"]
  expect tab.count(css(".steam, .way-out")) == 0

  read_to(tab, :accounts)
  knock_at(tab, 8)
  expect unrecorded_helpings(tab) == pots.map(pot => "{pot}, which came from Lalla Zohra’s window")
  expect tab.texts(css(".parcels li:has(.verdict) button > b:first-child")) == ["18 dates"]
  expect tab.texts(css(".sightings li")) == statement_of(Evening(1446), 8, marked: pots_of_1446)

  read_to(tab, :invitation)
  knock_at(tab, 8)
  expect tab.texts(css("#call, .speech")) == at_first and tab.count(css(".steam, .way-out")) == 0
}

test "the finding remarks that she alone had no alibi" {
  expect open_case(7).has_text(css("#scene-finding"), "She alone had no alibi.")
}
