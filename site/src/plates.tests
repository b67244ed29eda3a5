// A dish on the table, or in a journey, is drawn by what's left in it.
import test_tabs { BrowserTab, css }
import ./reader { open_case, read_to }

with test_tabs

fn on_table(index: Int) -> Text { "#tableware [data-dish='{index}']" }

// The outline of each piece of paper in a dish, including its shadows.
fn outlines(tab: BrowserTab, dish: Str) -> List<Text> {
  List.filled_by(tab.count(css("{dish} path")), i => {
    tab.attribute(css("{dish} path:nth-of-type({i + 1})"), "d") else panic("a path has an outline")
  })
}

fn follow(tab: BrowserTab, title: Str) {
  tab.click("Follow a dish")
  tab.click(title)
}

test "the burek isn't still heaped when one helping is left, or when that has been packed" {
  tab = open_case(1446)
  heaped = outlines(tab, on_table(7))
  read_to(tab, :discrepancy)
  packed = outlines(tab, on_table(7))
  follow(tab, "Nana Emina’s burek")
  last_helping = outlines(tab, "{on_table(7)}.followed")
  expect last_helping.size > 0 and Set.of([heaped, last_helping, packed]).size == 3
}
