// The fox, facing right, with his feet at the origin.
import browser
import math { pi }
import ./layout { Point }
import ./paint { Pen, at, cream, ink, line, oval, shadow, shape }

const coat = "#e2702a"
const shaded_coat = "#bd541c"
const socks = "#43302a"

// `stride` goes from 0 to 1 in the course of a step, and is 0 when he's standing.
pub fn draw(pen: Pen, time: F64, stride: F64, facing: F64, is_stalking: Bool) {
  leap = (stride * pi).sin()
  oval(pen, shadow, 0.0, 2.0, 32.0 - leap * 5.0, 7.0)
  pen.scale(facing * 0.92, 0.92)
  pen.translate(0, -leap * 9.0)

  draw_leg(pen, shaded_coat, -11.0, leap * 0.7)
  draw_leg(pen, shaded_coat, 19.0, -leap * 0.7)
  wag = (time * 2.6).sin() * 0.12 + (if is_stalking { -0.2 } else { 0.3 }) * (1.0 - leap)
  at(pen, Point { x: -20.0, y: -31.0 }, turn: wag, () => draw_tail(pen))
  draw_leg(pen, coat, -17.0, leap * 1.05)
  draw_leg(pen, coat, 12.0, -leap * 1.05)
  oval(pen, coat, 0.0, -29.0, 26.0, 12.5 + (time * 2.2).sin() * 0.4)
  shape(pen, cream, "M27 -35 C29 -24 22 -17 13 -17.5 C17 -23 17 -30 17 -35 Z")

  // He keeps his nose low when he's after the eggs.
  neck = Point { x: 24.0, y: if is_stalking { -34.0 } else { -41.0 } }
  at(pen, neck, turn: if is_stalking { 0.22 } else { -0.08 }, () => draw_head(pen, time))
}

fn draw_leg(pen: Pen, color: Str, x: F64, swing: F64) {
  at(pen, Point { x, y: -25.0 }, turn: swing, () => {
    shape(pen, color, "M-7 -4 H7 L2.6 14 H-2.6 Z")
    line(pen, socks, 4.6, "M0 14 V23 h2.5")
  })
}

fn draw_tail(pen: Pen) {
  shape(pen, coat, "M2 -3 C-10 -16 -34 -17 -48 -2 C-34 14 -10 13 2 5 Z")
  shape(pen, cream, "M-48 -2 Q-42 -8.5 -33 -11.4 L-35 -6 L-29 -3 L-34 1 L-30 8.6 Q-41 6 -48 -2 Z")
}

fn draw_head(pen: Pen, time: F64) {
  shape(pen, socks, "M0 -9 L7 -26 L11 -6 Z")
  shape(
    pen,
    coat,
    "M-12 -2 C-11 -14 6 -15 11 -6 Q16 -1 27 1 C22 9 8 12 -2 11 C-9 10 -13 4 -12 -2 Z",
  )
  shape(pen, cream, "M27 1.5 C22 9 8 13 -2 11.5 L-11 8 L-5 6 L-9 2 Q4 0 10 3.5 Q18 4 27 1.5 Z")
  shape(pen, coat, "M-11 -5 L-7 -27 L4 -10 Z")
  shape(pen, socks, "M-7.6 -10 L-6 -21.5 L-0.6 -11.5 Z")
  oval(pen, ink, 26.5, 1.2, 2.8, 2.3)
  is_blinking = time.floor_mod(4.0) > 3.86
  oval(pen, ink, 7.0, -2.6, 2.0, if is_blinking { 0.5 } else { 2.3 })
}
