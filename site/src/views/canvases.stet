// What the game's canvases and the maker's have in common.
import browser
import ../picture/layout
import ../picture/paint { Pen }

const widest_canvas = 2400

// Looks after a canvas that's too slow to paint at every frame. It's stale when its subject or its
// size has changed, and when the browser has wiped it by resetting its graphics.
pub helper backdrop<T: Equal + Copy + Owned>(subject: T) {
  var canvas: HTMLCanvasElement? = none
  var painted: T? = none

  pub fn attach(element: HTMLCanvasElement) {
    @canvas = element
    element.on_contextrestored(_ => @painted = none)
  }

  // Ask this at each frame, and paint the subject with any pen that it gives.
  pub fn pen_if_stale() -> Pen? {
    element = try @canvas
    if not fit_to_screen(element) and @painted == some(subject) { return none }
    @painted = subject
    pen_of(element)
  }
}

// Gives the canvas a pixel for each of the screen's, and returns whether that changed it.
pub fn fit_to_screen(canvas: HTMLCanvasElement) -> Bool {
  width = (F64(canvas.client_width) * window.device_pixel_ratio).to_int_clamped(1, widest_canvas)
  height = (F64(width) * layout.height / layout.width).ceil().to_int_clamped()
  if width == canvas.width and height == canvas.height { return false }
  canvas.width = width
  canvas.height = height
  true
}

// A pen that draws in the picture's units.
pub fn pen_of(canvas: HTMLCanvasElement) -> Pen? {
  pen = try canvas.get_context("2d")
  scale = F64(canvas.width) / layout.width
  pen.set_transform(scale, 0, 0, scale, 0, 0)
  pen
}
