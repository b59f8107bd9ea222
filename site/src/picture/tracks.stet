// The marks on the sand that show where the fox has been, and where he's heading.
import browser
import ../rules/game { Game }
import ./layout { Point, center_of }
import ./motion { Motion, place_after }
import ./paint { Pen, at, danger, line, lure, oval }

const lasting_steps = 24

pub fn draw_paw_prints(pen: Pen, game: Game, motion: Motion) {
  newest = motion.whole_steps()
  for step in max(0, newest - lasting_steps)..newest {
    (from, to) = (place_after(game, step), place_after(game, step + 1))
    if from == to { continue }
    color = "rgb(110 72 30 / {0.42 * (1.0 - F64(newest - step - 1) / F64(lasting_steps))})"
    heading = (to.y - from.y).atan2(to.x - from.x)
    for (part, side) in [(0.25, -5.0), (0.75, 5.0)] {
      at(pen, from.part_way_to(to, part), turn: heading, () => draw_paw(pen, color, side))
    }
  }
}

fn draw_paw(pen: Pen, color: Str, side: F64) {
  oval(pen, color, 0.0, side, 3.0, 3.0)
  for toe in [-3.2, 0.0, 3.2] {
    oval(pen, color, 5.6 - toe.abs() * 0.4, side + toe, 1.6, 1.2)
  }
}

// A ring round his feet, and a line of dashes from there to whatever he has guessed.
pub fn draw_gaze(pen: Pen, game: Game, fox: Point, time: F64) {
  goal = center_of(game.beach.goal(game.guess()))
  color = if game.guess() is none { danger } else { lure }
  pen.save()
  pen.global_alpha = 0.6
  line(pen, color, 2.5, "M{fox.x - 25.0} {fox.y + 2.0} a25 11 0 1 0 50 0 a25 11 0 1 0 -50 0")
  pen.set_line_dash([3.0, 11.0])
  pen.line_dash_offset = -time * 24.0
  line(pen, color, 3.5, "M{fox.x} {fox.y} L{goal.x} {goal.y}")
  pen.restore()
}
