// What the reader's browser gives the page: its room, its font, and any wish for less motion.
import browser
import page { Rect }
import ../story/camera { Frame, Layout }

const usual_font_size = 16.0

pub var frame = Frame { layout: :wide, width: 1280.0, height: 800.0, left: 440.0 }
pub var prefers_stillness = false
pub var times_font_changed = 0

// scrolling.stet calls this whenever the page may have moved or changed shape.
pub fn measure() {
  stage = page.rect("#stage") else return
  report = page.rect("#report") else return

  layout = layout_of(stage, report)
  @frame = Frame {
    layout,
    width: stage.width,
    height: stage.height,
    left: if layout == :wide { report.width } else { 0.0 },
    text_scale: text_scale(),
  }

  @prefers_stillness = Window.matches_media("(prefers-reduced-motion: reduce)")
}

// The report is a column of well under three quarters of a wide window, and all of a small one.
fn layout_of(stage: Rect, report: Rect) -> Layout {
  if Window.matches_media("(orientation: portrait)") { return :tall }
  if report.width < stage.width * 0.75 { :wide } else { :small }
}

// The height at which captions are read, which is the middle of the part of the window they're in.
pub fn eye_level() -> F64 {
  covered = if @frame.layout == :tall { @frame.height } else { 0.0 }
  (covered + F64(Window.size().1)) / 2.0
}

// A smaller font than the usual one is laid out as the usual one is.
fn text_scale() -> F64 {
  size = window.get_computed_style(document.document_element).get_property_value("font-size")
  pixels = size.strip_suffix("px")?.to_float() else panic("a computed size is in pixels")
  max(pixels / usual_font_size, 1.0)
}

// Whether the font differs from the one that was last measured.
pub fn has_font_changed() -> Bool { text_scale() != @frame.text_scale }

// A browser sends no event when its font is changed, but the clock and its buttons change size.
task notice_font {
  await page.watch_rect("#tags", _ => if has_font_changed() { @times_font_changed += 1 })
}
