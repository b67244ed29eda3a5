// The answer is further down the same page, so only the reader may move the report on.
import test_tabs { css, wait }
import ./reader { open_case, read_to }

with test_tabs

test "making the window shorter doesn't skip from the question to the answer" {
  tab = open_case(7)
  read_to(tab, :invitation)
  tab.resize(1280, 660)
  wait(100ms)
  expect tab.texts(css("figcaption b, .speech")) == ["The twelve kitchens"]
}
