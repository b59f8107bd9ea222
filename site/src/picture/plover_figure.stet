// The plover and her chicks, facing right, with their feet at the origin.
import browser
import ./layout { Point }
import ./paint { Pen, at, ink, line, oval, shadow, shape }

pub type Pose = standing | feigning | flying

const back = "#9c7c56"
const dark_feathers = "#6b5238"
const legs = "#e58a1f"

pub fn draw(pen: Pen, pose: Pose, time: F64, facing: F64) {
  oval(pen, shadow, 0.0, 1.0, 16.0, 4.5)
  pen.scale(facing * 1.1, 1.1)
  match pose {
    :standing => {
      line(pen, legs, 1.8, "M-2 -11 V0 h3 M4 -11 V0 h3")
      pen.rotate((time * 2.0).sin() * 0.04)
      draw_body(pen)
      shape(pen, dark_feathers, "M6 -21 C0 -26 -12 -22 -22 -20 C-12 -13 2 -13 6 -21 Z")
    }
    :feigning => {
      line(
        pen,
        legs,
        1.8,
        "M-2 -6 l{(time * 20.0).sin() * 4.0} 6 M4 -6 l{(time * 20.0).sin() * -4.0} 6",
      )
      pen.translate(0, 5)
      draw_wing(pen, 0.75 + (time * 17.0).sin() * 0.35)
      draw_body(pen)

      // This is the wing that she pretends is broken.
      draw_wing(pen, -0.5 + (time * 9.0).sin() * 0.1)
    }
    :flying => {
      pen.translate(0, -24.0 + (time * 5.0).sin() * 3.0)
      draw_wing(pen, 1.1 + (time * 22.0).sin() * 0.6)
      draw_body(pen)
      draw_wing(pen, 0.5 + (time * 22.0).sin() * 0.9)
    }
  }
}

fn draw_body(pen: Pen) {
  oval(pen, "white", 0.0, -17.0, 14.5, 9.0)
  shape(pen, back, "M9 -24 C2 -29 -10 -25 -24 -22 C-14 -15 4 -13 9 -24 Z")
  line(pen, ink, 3.6, "M5 -25 Q9 -19 14 -20")
  oval(pen, "white", 11.0, -29.0, 7.4, 7.0)
  shape(pen, back, "M3.8 -29 C3 -37 14 -39 16.5 -34 Q9 -32 3.8 -29 Z")
  line(pen, ink, 2.8, "M8 -28.5 L17 -30")
  oval(pen, "white", 13.0, -29.8, 0.8, 0.8)
  shape(pen, legs, "M17.5 -31 L25 -28 L17.5 -27 Z")
}

fn draw_wing(pen: Pen, lift: F64) {
  at(pen, Point { x: 3.0, y: -21.0 }, turn: lift, () => {
    shape(
      pen,
      dark_feathers,
      "M3 0 C-4 -9 -20 -8 -36 -1 L-27 1 L-30 5 L-20 4.5 L-21 9 C-10 8 0 6 3 0 Z",
    )
    line(pen, "white", 1.6, "M-6 2 Q-16 0 -26 -2")
  })
}

pub fn draw_chick(pen: Pen) {
  line(pen, legs, 1.4, "M-2 -6 V0 M2 -6 V0")
  oval(pen, "#fffaf0", 0.0, -11.0, 8.5, 7.0)
  oval(pen, "#c7a574", -1.5, -13.5, 7.0, 4.6)
  oval(pen, "#fffaf0", 5.0, -20.0, 5.6, 5.4)
  oval(pen, "#c7a574", 4.0, -23.0, 4.6, 2.8)
  oval(pen, ink, 7.0, -20.0, 1.1, 1.1)
  shape(pen, ink, "M10 -20.5 L14.5 -19 L10 -18 Z")
}
