// The picture is two canvases: the ground, which seldom changes, and the scene on top of it.
import browser
import ../picture/ground
import ../picture/layout
import ../picture/paint { Pen }
import ../picture/scene
import ../session

pub view Stage() {
  <canvas id="ground" aria-hidden="true"></canvas>
  <canvas id="scene" role="img" aria-label="The beach" on.mount={await animate(element)}></canvas>
}

fn animate(canvas: HTMLCanvasElement) {
  backdrop = document.element("canvas#ground")
  var painted_width = 0
  loop {
    now = await Window.next_frame()
    shown_width = max(1.0, F64(canvas.client_width))
    pixels = (shown_width * window.device_pixel_ratio).to_int_clamped(1, 2400)
    if pixels != painted_width {
      painted_width = pixels
      resize(canvas, pixels)
      resize(backdrop, pixels)
      ground.draw(pen_of(backdrop) else return, session.game.beach)
    }

    scene.draw(
      pen_of(canvas) else return,
      session.game,
      now / 1000.0,
      layout.text_size(shown_width),
    )
  }
}

fn resize(canvas: HTMLCanvasElement, pixels: Int) {
  canvas.width = pixels
  canvas.height = (F64(pixels) * layout.height / layout.width).to_int_clamped(1, pixels)
}

// A pen that draws in the picture's units.
fn pen_of(canvas: HTMLCanvasElement) -> Pen? {
  pen = try canvas.get_context("2d")
  scale = F64(canvas.width) / layout.width
  pen.set_transform(scale, 0, 0, scale, 0, 0)
  pen
}
