// The answer is further down the same page, so only the reader may move the report on.
import random
import sim { always }
import test_tabs { BrowserTab, css, role, wait }
import ./reader {
  covered_by_street, eye_level_in, open_case, open_from_the_end, read_to, resize,
  settles_at_the_title,
}
import ./story/script { Scene }

with test_tabs

test "making the window shorter doesn't skip from the question to the answer" {
  tab = open_case(7)
  read_to(tab, :invitation)
  tab.resize(1280, 660)
  wait(100ms)
  expect tab.texts(css("figcaption b, .speech")) == ["The twelve kitchens"]
}

// A laptop, its window halved and zoomed, and a phone and a tablet held each way.
const windows: List<(Int, Int)> = [
  (640, 800), (1024, 640), (426, 266), (390, 750), (750, 340), (820, 1100), (1180, 750),
  (1280, 800),
]

fn is_reading(tab: BrowserTab, scene: Scene, eye_level: F64) -> Bool {
  (reader.middle(tab.bounding_box(css("#scene-{scene.name}"))).1 - eye_level).abs() < 10.0
}

test "a caption stays at eye level, whatever shape the window takes" {
  set_time_limit(5m)
  tab = open_case(7)
  for scene in [Scene.terms, :sunset, :pots, :invitation, :elimination, :accounts] {
    read_to(tab, scene)
    for window in windows {
      resize(tab, window)
      expect is_reading(tab, scene, eye_level_in(tab, window))
    }
  }
}

test "Back and Forward return to the same caption, even if the window has changed since" {
  set_time_limit(5m)
  tab = open_case(7)
  read_to(tab, :recommendations)
  tab.click("Open the case")
  read_to(tab, :invitation)
  for window in windows {
    tab.back()
    resize(tab, window)
    eye_level = eye_level_in(tab, window)
    expect is_reading(tab, :recommendations, eye_level)
    tab.forward()
    wait(50ms)
    expect is_reading(tab, :invitation, eye_level)
  }
}

fn comes_back_to_the_question(tab: BrowserTab, go: fn()) -> Bool {
  always(
    () => tab.count(css(".beacon, .steam")) == 0 or tab.address() != "/?seed=8",
    () => {
      go()
      wait(100ms)
    },
  )

  tab.texts(css("figcaption b, .speech")) == ["The twelve kitchens"]
    and is_reading(tab, :invitation, 330.0)
}

test "Back from another address returns to the question, though the window is now shorter" {
  set_time_limit(2m)
  tab = open_case(8)
  read_to(tab, :invitation)
  tab.visit("/?seed=9")
  tab.resize(1280, 660)
  expect comes_back_to_the_question(tab, () => tab.back())
}

test "Forward after a reload returns to the question, though the window is now shorter" {
  set_time_limit(2m)
  tab = open_case(7)
  read_to(tab, :recommendations)
  tab.click("Open the case")
  read_to(tab, :invitation)
  tab.back()
  tab.reload()
  tab.resize(1280, 660)
  expect comes_back_to_the_question(tab, () => tab.forward())
}

test "Back in the smallest window returns to a question that was left in a very tall one" {
  set_time_limit(2m)
  tab = open_case(8)
  read_to(tab, :invitation)
  tab.resize(3300, 3200)
  tab.visit("/?seed=9")
  tab.resize(400, 240)
  tab.back()
  wait(200ms)
  expect is_reading(tab, :invitation, 120.0)
}

type Move = reload | back | forward | visit | open

// The reader goes to a new scene between moves, and the window changes shape.
test "however a case is come back to, it's at the scene where it was left" {
  set_time_limit(5m)
  var rng = random.new(each(1, 2, 3))
  var history: List<Int> = [7], at = 0, left_at = Map<Int, Scene>()
  tab = open_case(7)
  for _ in 0..14 {
    window = windows[rng.below(windows.size)]
    resize(tab, window)
    eye_level = eye_level_in(tab, window)
    scene = Scene.all[rng.between(1, Scene.all.size - 2)]
    read_to(tab, scene, eye_level: eye_level)
    left_at[history[at]] = scene

    (move, seed) = (Move.all[rng.below(Move.all.size)], rng.between(7, 9))
    match move {
      :back if at > 0 => {
        tab.back()
        at -= 1
      }
      :forward if at + 1 < history.size => {
        tab.forward()
        at += 1
      }
      :visit | :open if seed != history[at] => {
        if move == :visit {
          tab.visit("/?seed={seed}")
        } else {
          open_from_the_end(tab, seed, eye_level: eye_level)
          left_at[history[at]] = :recommendations
          left_at[seed] = :title
        }

        at += 1
        history.truncate(at)
        history.push(seed)
      }
      else => tab.reload()
    }

    wait(100ms)
    expect scene_in_sight(tab, eye_level) == (left_at.get(history[at]) else Scene.title)
  }
}

fn scene_in_sight(tab: BrowserTab, eye_level: F64) -> Scene {
  Scene.all[tab.bounding_boxes(css("section")).count(box => box.y + box.height <= eye_level)]
}

test "Back to the end of the same case stays where the reader has got to since" {
  tab = open_case(7)
  tab.visit("/")
  open_from_the_end(tab, 1446)
  read_to(tab, :pots)
  tab.back()
  wait(100ms)
  expect tab.address() == "/" and is_reading(tab, :pots, 400.0)
}

test "a case whose latest place couldn't be saved starts at its title after a reload" {
  tab = open_case(7)
  read_to(tab, :finding)
  tab.set_storage_full(true)
  read_to(tab, :pots)
  tab.reload()
  expect settles_at_the_title(tab)
}

test "a new tab starts at the title" {
  read_to(open_case(7), :invitation)
  tab = open_case(7)
  expect settles_at_the_title(tab)
}

test "a swipe beside the register doesn't move the report behind it" {
  tab = open_case(7)
  read_to(tab, :invitation)
  tab.click("Follow a dish")
  tab.finger_down(css(".register"), -100.0, 700.0)
  tab.finger_move(css(".register"), -100.0, 50.0)
  tab.finger_up()
  wait(100ms)
  tab.press("escape")
  expect is_reading(tab, :invitation, 400.0)

  read_to(tab, :elimination)
  expect is_reading(tab, :elimination, 400.0)
}

fn shows_no_such_case(tab: BrowserTab, window: (Int, Int)) -> Bool {
  top = covered_by_street(tab, window)
  tab.has_text(role(:alert), "There is no such case")
    and tab.bounding_boxes(css("h1, #report [role=alert]"))
      .all(box => top <= box.y and box.y + box.height <= F64(window.1))
}

test "an address with no such case opens at the title, and case 1446 keeps all that it had" {
  set_time_limit(2m)
  tab = open_case(1446)
  read_to(tab, :invitation)
  tab.click("Ibu Ratna, No.\u{a0}2")
  reader.knock_at(tab, 3)
  sightings = tab.texts(css(".sightings time"))
  read_to(tab, :finding)

  tab.visit("/?seed={each("10000", "0", "abc")}")
  wait(100ms)
  expect shows_no_such_case(tab, (1280, 800))
  tab.reload()
  wait(100ms)
  expect shows_no_such_case(tab, (1280, 800))

  tab.back()
  wait(100ms)
  expect is_reading(tab, :finding, 400.0)
  expect tab.texts(css("#scene-finding h2")) == ["Lalla Zohra, No. 8"]
  expect tab.has_text(css("#scene-finding"), "You named Ibu Ratna")
  read_to(tab, :invitation)
  tab.click("Read your notebook")
  expect sightings.size == 2
  expect tab.texts(css(".notebook tbody tr > :nth-child(2)")).sorted() == sightings
}

// This history has two addresses with no such case, and case 1446's own between them.
test "however such an address is come to, it shows its warning, and only reading on moves case 1446" {
  set_time_limit(5m)
  var rng = random.new(each(1, 2))
  var at = 2, left_at = Scene.title
  tab = open_case(0)

  // The first two share a page, and the third loads its own.
  open_from_the_end(tab, 1446)
  tab.visit("/?seed=abc")
  for window in windows + [(400, 240), (568, 300), (320, 568)] {
    resize(tab, window)
    eye_level = eye_level_in(tab, window)
    if rng.below(3) > 0 {
      left_at = Scene.all[rng.between(1, Scene.all.size - 2)]
      read_to(tab, left_at, eye_level: eye_level)
    } else if at != 1 {
      // A nudge that stays at the title isn't reading on.
      tab.scroll_by(css("#clock"), 0.0, 30.0)
    }

    if rng.below(4) == 0 {
      tab.reload()
    } else if at == 0 or (at == 1 and rng.below(3) == 0) {
      tab.forward()
      at += 1
    } else {
      tab.back()
      at -= 1
    }

    wait(100ms)
    expect scene_in_sight(tab, eye_level) == if at == 1 { left_at } else { Scene.title }
    expect at == 1 or shows_no_such_case(tab, window)
  }
}

test "the title and the warning are both in sight in any window" {
  set_time_limit(2m)
  tab = open_case(10000)
  for window in windows
      + [(400, 240), (568, 300), (1200, 240), (1920, 330), (320, 568), (480, 500)] {
    resize(tab, window)
    tab.reload()
    wait(100ms)
    expect shows_no_such_case(tab, window)
  }
}
