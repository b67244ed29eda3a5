import test_tabs { css, open_tab }

test "the street has twelve numbered doors" with test_tabs {
  tab = open_tab("/")
  expect tab.texts(css(".door-number")) == List.filled_by(12, i => "{i + 1}")
}

test "all three hundred neighbours are drawn" with test_tabs {
  tab = open_tab("/?seed={each(1, 2, 9999)}")
  expect tab.count(css(".neighbour")) == 300
}
