import ../art/shapes { ease }
import ../state/display

// Goes from 0 to 1 once its view has appeared.
pub helper unfurling(milliseconds: F64) {
  pub var part = if display.prefers_stillness { 1.0 } else { 0.0 }

  task unfurl {
    began = await Window.next_frame()
    while @part < 1.0 {
      now = await Window.next_frame()
      @part = ease(now - began, 0.0, milliseconds)
    }
  }
}
