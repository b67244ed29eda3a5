// The figures over the dates and the bread have to be read against the sky.
import test_tabs { BoundingBox, BrowserTab, css }
import ../reader { numbers, open_case, read_to }
import ../story/script { Scene }

with test_tabs

// The figures that are within a pixel of a bar, or of another figure.
fn crowded_figures(tab: BrowserTab) -> List<Int> {
  (figures, bars) = (tab.bounding_boxes(css(".bar text")), tab.bounding_boxes(css(".bar .dish")))
  var crowded = List<Int>()
  for i, number in numbers(tab, ".bar text") {
    BoundingBox { x, y, width, height } = figures[i]
    around = BoundingBox { x: x - 1.0, y: y - 1.0, width: width + 2.0, height: height + 2.0 }
    if bars.any(bar => bar.overlaps(around)) or figures.count(box => box.overlaps(around)) > 1 {
      crowded.push(number)
    }
  }

  crowded
}

test "on a phone, the declared figures don't touch the taller bars beside them" {
  tab = open_case(2718)
  read_to(tab, :dates_counted)
  tab.resize(390, 800)
  expect numbers(tab, ":is([data-house='0'], [data-house='5']) text") == [66, 78, 67, 92]
  expect crowded_figures(tab) == []
}

const windows: List<(Int, Int)> = [
  (320, 568), (390, 800), (400, 240), (568, 300), (667, 320), (800, 380), (900, 600), (1280, 800),
]

// Case 4646 has the tallest bar of all, and 8984 has three bars of over 99 dates.
test "in any window, each figure stands clear of the bars, the other figures and the legend" {
  set_time_limit(3m)
  tab = open_case(each(4646, 8984))
  read_to(tab, each(Scene.dates_declared, Scene.dates_counted, Scene.bread))
  for (width, height) in windows {
    tab.resize(width, height)
    expect crowded_figures(tab) == []

    legend = tab.bounding_box(css("figcaption"))
    bases = tab.bounding_boxes(css(".bar > path:last-child"))
    for i, figure in tab.bounding_boxes(css(".bar text")) {
      expect figure.y > legend.y + legend.height
      expect figure.x < reader.middle(bases[i]).0 < figure.x + figure.width
    }
  }
}
