// Keeps the canvas painted with the scene as it is now.
import browser
import ./cursor
import ./hinting
import ./paint { Painter }
import ./pointer
import ./scene { Scene, pencil_marks }
import ./viewing

var pixels = 0

live pencil = pointer.drafted.trial().map(pencil_marks) else []

live scene = Scene {
  game: pointer.drafted.shown(),
  pencil: @pencil,
  hovered: pointer.aim,
  cursor: cursor.shown,
  studied_patch: viewing.studied_patch,
  hint: hinting.hint,
  is_frosted: viewing.is_frosted,
}

fn measure(canvas: HTMLCanvasElement) {
  @pixels = (F64(canvas.client_width) * window.device_pixel_ratio).to_int_clamped(1, 2400)
}

// Paints each frame while anything moves, and otherwise sleeps until the scene changes.
pub fn animate(canvas: HTMLCanvasElement) {
  measure(canvas)
  ResizeObserver(_ => measure(canvas)).observe(canvas)
  var painter = Painter(canvas, @pixels) else return
  var motion = @scene.at_rest(), last_frame = await Window.next_frame()
  loop {
    if painter.pixels != @pixels { painter = Painter(canvas, @pixels) else return }
    drawn = copy @scene
    painter.paint(drawn, motion)
    if motion == drawn.at_rest() {
      await until @scene != drawn or @pixels != painter.pixels
      last_frame = window.performance.now()
    }

    now = await Window.next_frame()
    motion.advance(@scene.at_rest(), max(now - last_frame, 0.0) / 1000.0)
    if Window.matches_media("(prefers-reduced-motion: reduce)") { motion = @scene.at_rest() }
    last_frame = now
  }
}
