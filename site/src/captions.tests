// A caption's words have to be true of whichever evening it describes.
import test_tabs { BrowserTab, css, open_tab }
import ./reader { numbers }
import ./rules/evening { Evening }
import ./rules/menu { Course }
import ./story/script { Scene }

with test_tabs

test "the dates that should remain are those declared, less those eaten" {
  (seed, declared, eaten, forecast) = each(
    (1, 526, 540, "That is 14 more than there were. None should remain."),
    (372, 555, 556, "That is 1 more than there were. None should remain."),
    (637, 566, 566, "None should remain."),
    (1745, 551, 550, "Only 1 should remain."),
    (8642, 761, 506, "Only 255 should remain."),
  )
  tab = open_tab("/?seed={seed}")
  expect tab.texts(css("#scene-dates_declared b"))[0] == "{declared} dates"
  expect tab.texts(css("#scene-dates_declared p"))[1]
    == "The stones were kept, and show that {eaten} were eaten. {forecast}"
}

// Returns how many lines of a scene's table add up, and how many have more going out than came in.
fn verdicts(tab: BrowserTab, scene: Scene) -> (Int, Int) {
  figures = numbers(tab, "#scene-{scene.name} tbody tr > *")
  excesses = figures.chunks(3).list().map(line => line[1] + line[2] - line[0])
  (excesses.count(excess => excess == 0), excesses.count(excess => excess > 0))
}

fn check_exhibits(tab: BrowserTab) {
  expect tab.has_text(css("#scene-dates_counted"), "One kind adds up.")
  expect verdicts(tab, :dates_counted) == (1, 1)
  expect tab.has_text(css("#scene-pots"), "All the lids have something in common.")
  expect verdicts(tab, :pots) == (1, 1)
  expect tab.has_text(css("#scene-bread"), "Two shapes are free to go.")
  expect verdicts(tab, :bread) == (2, 1)
}

fn check_false_lead(tab: BrowserTab, evening: Evening, scene: Scene, course: Course, habit: Str) {
  caption = "#scene-{scene.name}"
  family = evening.households[numbers(tab, "{caption} h2")[0] - 1].family
  expect tab.has_text(css("{caption} h2"), family.cook)
  expect tab.texts(css("{caption} .specimen"))
    == [family.dates.label, family.garnish.label, family.bread.label]
  expect tab.has_text(css(caption), "{habit} accounted for, however. {family.food(course).label}:")

  alibi = numbers(tab, "{caption} .alibi")
  expect alibi[0] > 0 and alibi[0] == alibi[1] + alibi[2]
}

fn check_dismissals(tab: BrowserTab, evening: Evening) {
  hers = evening.culprit.family
  five = numbers(tab, "#scene-elimination b").map(door => evening.households[door - 1].family)
  expect tab.has_text(css("#scene-elimination"), "Five more may go")
  expect tab.has_text(css("#scene-elimination"), "They buy the wrong dates.")
  expect five.size == 5 and five.all(family => family.dates != hers.dates)

  two = numbers(tab, "#scene-loose_ends b").map(door => evening.households[door - 1].family)
  expect tab.has_text(css("#scene-loose_ends"), "Two of the three grow the wrong garnish.")
  expect two.size == 2 and two.all(family => family.garnish != hers.garnish)
}

expect Set.of(List.filled_by(12, i => Evening(12 + i).culprit.family)).size == 12

test "whoever the cook is, each caption's reasoning agrees with its figures" {
  set_time_limit(3m)
  evening = Evening(each(12..24))
  tab = open_tab("/?seed={evening.seed}")
  check_exhibits(tab)
  check_false_lead(tab, evening, :first_lead, :dates, "Her dates are")
  check_false_lead(tab, evening, :second_lead, :cooked, "Her garnish is")
  check_false_lead(tab, evening, :third_lead, :bread, "Her bread is")
  check_false_lead(tab, evening, :fourth_lead, :bread, "Her bread is")
  check_dismissals(tab, evening)

  // Each of the twelve is either cleared or found out, and only once.
  cleared = numbers(tab, "[id$=_lead] h2, #scene-elimination b, #scene-loose_ends b")
  found = numbers(tab, "#scene-finding h2")
  expect found == [evening.culprit.house + 1]
  expect (cleared + found).sorted() == List.filled_by(12, i => i + 1)
}
