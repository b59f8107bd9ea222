// The waves along the bottom of the picture.
import browser
import ./layout { height, shoreline, width }
import ./paint { Pen }

pub fn draw(pen: Pen, time: F64) {
  wash = (time * 0.7).sin() * 6.0
  draw_wave(pen, "rgb(255 255 250 / 0.9)", shoreline + wash - 1.0, time * 0.5)
  draw_wave(pen, "#8fd0c8", shoreline + wash + 6.0, time * 0.5 + 0.3)
  draw_wave(pen, "#58b0b2", shoreline + wash * 0.6 + 24.0, 2.0 - time * 0.4)
  draw_wave(pen, "#35909f", shoreline + wash * 0.3 + 50.0, time * 0.3 + 4.0)
}

fn draw_wave(pen: Pen, color: Str, top: F64, phase: F64) {
  pen.fill_style = color
  pen.begin_path()
  pen.move_to(0, height)
  for i in 0..=100 {
    x = F64(i) * width / 100.0
    pen.line_to(x, top + (x / 70.0 + phase).sin() * 4.0 + (x / 29.0 - phase * 1.7).sin() * 1.8)
  }

  pen.line_to(width, height)
  pen.fill()
}
