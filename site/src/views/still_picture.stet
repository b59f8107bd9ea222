// The maker's canvas, which is painted again only when something on it has changed.
import browser
import ../picture/layout
import ../picture/still
import ../rules/pieces { Piece }
import ../rules/sketch { Sketch }
import ./canvases { backdrop }

pub view StillPicture(sketch: Sketch, chosen: Piece?) {
  live picture = backdrop((sketch, chosen))

  fn keep_painted(canvas: HTMLCanvasElement) {
    @picture.attach(canvas)
    loop {
      if @picture.pen_if_stale() is some(pen) {
        still.draw(pen, sketch, chosen, layout.text_size(F64(canvas.client_width)))
      }

      _ = await Window.next_frame()
    }
  }

  <canvas id="sketch" aria-hidden="true" on.mount={await keep_painted(element)}></canvas>
}
