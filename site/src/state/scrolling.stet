// Keeps the page's scrolling and the reader's place in step. When the reader scrolls, the place
// follows the page. When anything else moves the page, it's put back at the place.
import page
import ../rules/seeds { Seed }
import ../story/script { Scene }
import ./bookmarks
import ./case_file
import ./display
import ./history
import ./reading

// This is true while the page is being put back. The router has an offset of its own to restore,
// and keeps trying until the page is long enough to reach it. So meanwhile `.returning`, in
// styles/report.css, pads the page by a million pixels to let it finish, and hides the report.
pub var is_returning = true

// A browser keeps its place in pixels, which is another scene once the window has changed size.
task keep_place {
  restart on case_file.asked_for, history.times_returned, display.times_font_changed

  @is_returning = true
  await next_draw()
  put_page_back()

  // The router does its own scrolling until the end of the next frame.
  for _ in 0..2 {
    _ = await Window.next_frame()
    put_page_back()
  }

  @is_returning = false
  loop {
    (window, report) = (Window.size(), report_size())
    await Window.wait_for(["scroll", "resize"])

    // A phone's toolbar resizes the window in mid-scroll, but leaves the report as it is.
    is_resized = Window.size() != window and report_size() != report
    if is_resized or display.has_font_changed() { put_page_back() } else { follow_the_page() }
  }
}

pub fn start_over(seed: Seed) {
  bookmarks.save(seed, 0.0)
  Window.scroll("html", 0, 0)
}

fn report_size() -> (F64, F64)? { page.rect("#report").map(box => (box.width, box.height)) }

fn put_page_back() {
  display.measure()
  if reading.scrolled_to == 0.0 { return Window.scroll("html", 0, 0) }
  report = page.rect("#report") else return
  box = page.rect("#scene-{reading.scene.name}") else return

  // Rounding to a whole pixel mustn't cross into another scene.
  into_scene = (reading.scrolled_to - F64(Int(reading.scene)) + 0.5) * box.height
  depth = box.y - report.y + into_scene.clamp(1.0, box.height - 1.0)
  top = (depth - display.eye_level()).round().to_int() else panic("a page is finite")
  Window.scroll("html", 0, top)
}

fn follow_the_page() {
  // With no report to measure, every scene would seem to have gone by.
  if not page.exists("#report") { return }
  display.measure()
  reading.move_to(position_at(display.eye_level()))
}

fn position_at(eye_level: F64) -> F64 {
  for index, each in Scene.all {
    box = page.rect("#scene-{each.name}") else continue
    if eye_level < box.y + box.height {
      return max(F64(index) + (eye_level - box.y) / box.height - 0.5, 0.0)
    }
  }

  F64(Scene.all.size - 1)
}
