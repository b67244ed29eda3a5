// How far down the report the reader is, and how much room the stage has.
import page { Rect }
import ../story/camera { Frame }
import ../story/script { Scene }

pub var frame = Frame { width: 1280.0, height: 800.0, left: 440.0 }
pub var prefers_stillness = false
pub var scrolled_to = 0.0

// Someone who has asked for less motion gets a still picture for each scene.
pub live position = if @prefers_stillness { @scrolled_to.round() } else { @scrolled_to }
pub live scene = script.scene_at(@position)

task keep_place {
  await next_draw()
  loop {
    measure()
    await Window.wait_for(["scroll", "resize"])
  }
}

// This doesn't wait to hear the scroll, or the old scene would be drawn for one more frame.
pub fn start_over() {
  @scrolled_to = 0.0
  Window.scroll("html", 0, 0)
}

fn measure() {
  stage = page.rect("#stage") else return
  report = page.rect("#report") else return

  // The style sheet puts the report beside the street in a wide window, and below it in a tall one.
  is_beside = report.width < stage.width * 0.75
  @frame = Frame {
    width: stage.width,
    height: stage.height,
    left: if is_beside { report.width } else { 0.0 },
  }

  @prefers_stillness = Window.matches_media("(prefers-reduced-motion: reduce)")

  report_top = if is_beside { 0.0 } else { stage.height }
  @scrolled_to = position_at((report_top + F64(Window.size().1)) / 2.0)
}

fn position_at(eye_level: F64) -> F64 {
  for index, each in Scene.all {
    box: Rect = page.rect("#scene-{each.name}") else continue
    if eye_level < box.y + box.height {
      return max(F64(index) + (eye_level - box.y) / box.height - 0.5, 0.0)
    }
  }

  F64(Scene.all.size - 1)
}
