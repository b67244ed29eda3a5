// What the reader's browser gives the page: its room, its font, and any wish for less motion.
import browser
import page
import ../story/camera { Frame }

const usual_font_size = 16.0

pub var frame = Frame { width: 1280.0, height: 800.0, left: 440.0 }
pub var prefers_stillness = false
pub var times_font_changed = 0

// scrolling.stet calls this whenever the page may have moved or changed shape.
pub fn measure() {
  stage = page.rect("#stage") else return
  report = page.rect("#report") else return

  // The style sheet puts the report beside the street in a wide window, and below it in a tall one.
  // In a small, wide one it does neither.
  is_beside = report.width < stage.width * 0.75
  @frame = Frame {
    width: stage.width,
    height: stage.height,
    left: if is_beside { report.width } else { 0.0 },
    is_small: not is_beside and not is_tall(),
    text_scale: text_scale(),
  }

  @prefers_stillness = Window.matches_media("(prefers-reduced-motion: reduce)")
}

fn is_tall() -> Bool { Window.matches_media("(orientation: portrait)") }

// The height at which captions are read, which is the middle of the part of the window they're in.
pub fn eye_level() -> F64 {
  covered = if is_tall() { @frame.height } else { 0.0 }
  (covered + F64(Window.size().1)) / 2.0
}

// A smaller font than the usual one is laid out as the usual one is.
fn text_scale() -> F64 {
  size = window.get_computed_style(document.document_element).get_property_value("font-size")
  pixels = size.strip_suffix("px")?.to_float() else panic("a computed size is in pixels")
  max(pixels / usual_font_size, 1.0)
}

// Whether the font differs from the one that was last measured.
pub fn has_font_changed() -> Bool { text_scale() != @frame.text_scale }

// A browser sends no event when its font is changed, but the clock and its buttons change size.
task notice_font {
  await page.watch_rect("#tags", _ => if has_font_changed() { @times_font_changed += 1 })
}
