// The scrape in the sand, and the three eggs or chicks in it.
import browser
import math { tau }
import ./layout { Point }
import ./paint { Pen, at, line, oval }
import ./plover_figure

const egg_places = [
  Point { x: 0.0, y: -9.0 },
  Point { x: -11.0, y: 1.0 },
  Point { x: 11.0, y: 1.0 },
]

pub fn draw(pen: Pen, hatched: Int, time: F64) {
  oval(pen, "#d3b47c", 0.0, 2.0, 38.0, 24.0)
  oval(pen, "#8d6b40", 0.0, 1.0, 28.0, 16.0)
  for i in 0..22 {
    angle = F64(i) * tau / 22.0
    rim = Point { x: angle.cos() * 31.0, y: angle.sin() * 18.0 + 2.0 }
    color = ["#a37e4a", "#f6ecd8", "#7a5c38"][i % 3]
    at(pen, rim, turn: angle + 1.9, () => line(pen, color, 3.0, "M-7 0 H7"))
  }

  for i, place in egg_places {
    if i < hatched {
      hop = (time * 5.0 + F64(i) * 2.0).sin().clamp(0.0, 1.0) * 7.0
      at(pen, place.moved(place.x * 0.7, 8.0 - hop), () => {
        pen.scale(if place.x < 0.0 { -1.3 } else { 1.3 }, 1.3)
        plover_figure.draw_chick(pen)
      })
    } else {
      at(pen, place, turn: place.x * 0.03, () => draw_egg(pen))
    }
  }
}

fn draw_egg(pen: Pen) {
  oval(pen, "#9db8b0", 0.6, 1.0, 9.0, 11.0)
  oval(pen, "#dff0e8", 0.0, 0.0, 8.4, 10.4)
  for (x, y) in [(-3.0, -4.0), (3.0, -1.0), (-2.0, 4.0), (2.0, -6.5), (4.0, 5.0)] {
    oval(pen, "#5d4a38", x, y, 1.3, 1.0)
  }
}
