// The picture is two canvases: the ground, which seldom changes, and the scene on top of it.
import browser
import ../picture/ground
import ../picture/layout
import ../picture/motion { Motion }
import ../picture/paint { Pen }
import ../picture/scene
import ../session

const widest_canvas = 2400

pub view Stage() {
  <canvas id="ground" aria-hidden="true"></canvas>
  <canvas id="scene" role="img" aria-label="The beach" on.mount={await animate(element)}></canvas>
}

fn animate(canvas: HTMLCanvasElement) {
  var motion = Motion(session.game), attempt = session.attempt
  var last_frame = await Window.next_frame()
  var has_ground = false
  loop {
    now = await Window.next_frame()
    if attempt != session.attempt {
      attempt = session.attempt
      motion = Motion(session.game)
      has_ground = false
    }

    // A hidden tab gets no frames, so a long gap counts as a short one.
    seconds = min(now - last_frame, 100.0) / 1000.0
    last_frame = now
    if Window.matches_media("(prefers-reduced-motion: reduce)") {
      motion.advance(session.game, 60.0)
    } else {
      motion.advance(session.game, seconds)
      motion.time += seconds
    }

    shown_width = max(1.0, F64(canvas.client_width))
    pixels = (shown_width * window.device_pixel_ratio).to_int_clamped(1, widest_canvas)
    if not has_ground or pixels != canvas.width {
      resize(canvas, pixels)
      paint_ground(pixels)
      has_ground = true
    }

    if pen_of(canvas) is some(pen) {
      scene.draw(pen, session.game, motion, session.rehearsed_word, layout.text_size(shown_width))
    }
  }
}

fn paint_ground(pixels: Int) {
  canvas = document.element("canvas#ground")
  resize(canvas, pixels)
  if pen_of(canvas) is some(pen) { ground.draw(pen, session.game.beach) }
}

fn resize(canvas: HTMLCanvasElement, pixels: Int) {
  canvas.width = pixels
  canvas.height = (F64(pixels) * layout.height / layout.width).to_int_clamped(1, pixels)
}

// A pen that draws in the picture's units.
fn pen_of(canvas: HTMLCanvasElement) -> Pen? {
  pen = try canvas.get_context("2d")
  scale = F64(canvas.width) / layout.width
  pen.set_transform(scale, 0, 0, scale, 0, 0)
  pen
}
