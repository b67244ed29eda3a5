// A caption's words have to be true of whichever evening it describes.
import test_tabs { css, open_tab }

with test_tabs

test "the dates that should remain are those declared, less those eaten" {
  (seed, declared, eaten, forecast) = each(
    (1, 526, 540, "That is 14 more than there were. None should remain."),
    (372, 555, 556, "That is 1 more than there were. None should remain."),
    (637, 566, 566, "None should remain."),
    (1745, 551, 550, "Only 1 should remain."),
    (8642, 761, 506, "Only 255 should remain."),
  )
  tab = open_tab("/?seed={seed}")
  expect tab.texts(css("#scene-dates_declared b"))[0] == "{declared} dates"
  expect tab.texts(css("#scene-dates_declared p"))[1]
    == "The stones were kept, and show that {eaten} were eaten. {forecast}"
}
