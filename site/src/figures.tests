// The figures over the dates and the bread have to be read against the sky.
import test_tabs { BoundingBox, BrowserTab, css }
import ./reader { numbers, open_case, read_to }

with test_tabs

// The figures that are within a pixel of a bar, or of another figure.
fn crowded_figures(tab: BrowserTab) -> List<Int> {
  (figures, bars) = (tab.bounding_boxes(css(".bar text")), tab.bounding_boxes(css(".bar .dish")))
  var crowded = List<Int>()
  for i, number in numbers(tab, ".bar text") {
    BoundingBox { x, y, width, height } = figures[i]
    around = BoundingBox { x: x - 1.0, y: y - 1.0, width: width + 2.0, height: height + 2.0 }
    if bars.any(bar => bar.overlaps(around)) or figures.count(box => box.overlaps(around)) > 1 {
      crowded.push(number)
    }
  }

  crowded
}

test "on a phone, the declared figures don't touch the taller bars beside them" {
  tab = open_case(2718)
  read_to(tab, :dates_counted)
  tab.resize(390, 800)
  expect numbers(tab, ":is([data-house='0'], [data-house='5']) text") == [66, 78, 67, 92]
  expect crowded_figures(tab) == []
}
