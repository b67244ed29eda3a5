// How far down the report the reader is, and how much room the stage has.
import browser
import page { Rect }
import ../rules/seeds { Seed }
import ../story/camera { Frame }
import ../story/script { Scene }
import ./bookmarks
import ./case_file

const usual_font_size = 16.0

pub var frame = Frame { width: 1280.0, height: 800.0, left: 440.0 }
pub var prefers_stillness = false
pub var is_returning = true
var times_returned = 0

// Each case has its own place, so one case is never drawn at the place that another had reached.
// So does an address with no such case, under none, but only until the reader next arrives
// anywhere.
var places = Map<Seed?, F64>()

pub live scrolled_to = @places.get(case_file.asked_for) else 0.0

// Someone who has asked for less motion gets a still picture for each scene.
pub live position = if @prefers_stillness { @scrolled_to.round() } else { @scrolled_to }
pub live scene = script.scene_at(@position)

// A browser keeps its place in pixels, which is another scene once the window has changed size.
task keep_place {
  restart on case_file.asked_for, @times_returned

  _ = @places.swap_remove(none)
  if case_file.asked_for is some(seed) and not @places.has(seed) {
    @places[seed] = bookmarks.find(seed)
  }

  @is_returning = true
  await next_draw()
  measure(is_displaced: true)

  // The router does its own scrolling until the end of the next frame.
  for _ in 0..2 {
    _ = await Window.next_frame()
    measure(is_displaced: true)
  }

  @is_returning = false
  loop {
    (window, report) = (Window.size(), report_size())
    await Window.wait_for(["scroll", "resize"])

    // A phone's toolbar resizes the window in mid-scroll, but leaves the report as it is.
    is_resized = Window.size() != window and report_size() != report
    measure(is_displaced: is_resized or has_font_changed())
  }
}

// A browser sends no event when its font is changed, but the clock and its buttons change size.
task notice_font {
  await page.watch_rect("#tags", _ => if has_font_changed() { @times_returned += 1 })
}

// Back and Forward can lead to another address of the same case.
task notice_history {
  loop {
    await Window.wait_for(["popstate"])
    @times_returned += 1
  }
}

// A browser may put the page aside and bring it back, and the bookmarks may have moved meanwhile.
task notice_revival {
  loop {
    await Window.wait_for(["pagehide"])
    await Window.wait_for(["pageshow"])
    @places.clear()
    @times_returned += 1
  }
}

pub fn start_over(seed: Seed) {
  mark_place(seed, 0.0)
  Window.scroll("html", 0, 0)
}

// The case that stands in for an unknown one keeps its place until the reader leaves the title.
fn move_to(place: F64) {
  stays_at_title = @scene == :title and script.scene_at(place) == :title
  @places[case_file.asked_for] = place
  if case_file.is_unknown_case and stays_at_title { return }
  mark_place(case_file.tonight.seed, place)
}

fn mark_place(seed: Seed, place: F64) {
  @places[seed] = place
  bookmarks.save(seed, place)
}

fn report_size() -> (F64, F64)? { page.rect("#report").map(box => (box.width, box.height)) }

// A smaller font than the usual one is laid out as the usual one is.
fn text_scale() -> F64 {
  size = window.get_computed_style(document.document_element).get_property_value("font-size")
  pixels = size.strip_suffix("px")?.to_float() else panic("a computed size is in pixels")
  max(pixels / usual_font_size, 1.0)
}

fn has_font_changed() -> Bool { text_scale() != @frame.text_scale }

// If the page has been displaced, it's put back. Otherwise it's the reader who has moved it.
fn measure(is_displaced: Bool) {
  stage = page.rect("#stage") else return
  report = page.rect("#report") else return

  // The style sheet puts the report beside the street in a wide window, and below it in a tall one.
  // In a small, wide one it does neither.
  is_beside = report.width < stage.width * 0.75
  is_below = Window.matches_media("(orientation: portrait)")
  @frame = Frame {
    width: stage.width,
    height: stage.height,
    left: if is_beside { report.width } else { 0.0 },
    is_small: not is_beside and not is_below,
    text_scale: text_scale(),
  }

  @prefers_stillness = Window.matches_media("(prefers-reduced-motion: reduce)")

  report_top = if is_below { stage.height } else { 0.0 }
  eye_level = (report_top + F64(Window.size().1)) / 2.0
  if is_displaced { return_to_place(report, eye_level) } else { move_to(position_at(eye_level)) }
}

fn return_to_place(report: Rect, eye_level: F64) {
  if @scrolled_to == 0.0 { return Window.scroll("html", 0, 0) }
  box = page.rect("#scene-{@scene.name}") else return

  // Rounding to a whole pixel mustn't cross into another scene.
  into_scene = (@scrolled_to - F64(Int(@scene)) + 0.5) * box.height
  depth = box.y - report.y + into_scene.clamp(1.0, box.height - 1.0)
  Window.scroll("html", 0, (depth - eye_level).round().to_int() else panic("a page is finite"))
}

fn position_at(eye_level: F64) -> F64 {
  for index, each in Scene.all {
    box: Rect = page.rect("#scene-{each.name}") else continue
    if eye_level < box.y + box.height {
      return max(F64(index) + (eye_level - box.y) / box.height - 0.5, 0.0)
    }
  }

  F64(Scene.all.size - 1)
}
