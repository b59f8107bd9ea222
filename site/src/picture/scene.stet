// Everything that's drawn afresh for each frame.
import browser
import ../rules/game { Game }
import ./fox_figure
import ./layout { center_of }
import ./motion { Motion }
import ./nest
import ./paint { Pen, at }
import ./plover_figure
import ./rehearsal
import ./sea
import ./stones
import ./thought
import ./tracks

pub fn draw(pen: Pen, game: Game, motion: Motion, rehearsed: Str?, text_size: F64) {
  fox = motion.fox_place(game)
  pen.clear_rect(0, 0, layout.width, layout.height)
  sea.draw(pen, motion.time)
  tracks.draw_paw_prints(pen, game, motion)
  tracks.draw_gaze(pen, game, fox, motion.time)
  at(pen, center_of(game.beach.nest), () => nest.draw(pen, 3))
  plover = motion.plover
  at(pen, plover.place, () => plover_figure.draw(pen, plover.pose, motion.time, plover.facing))
  draw_stones(pen, game, motion, text_size)

  stride = motion.steps_shown - motion.steps_shown.floor()
  at(pen, fox, () => fox_figure.draw(pen, motion.time, stride, motion.facing, game.guess() is none))
  if rehearsed is some(word) { rehearsal.draw(pen, game, word, text_size) }
  thought.draw(pen, game, fox, motion.facing, text_size)
}

fn draw_stones(pen: Pen, game: Game, motion: Motion, text_size: F64) {
  guess = game.guess()
  for i, stone in game.beach.stones {
    matched = if guess == i { game.typed.size } else { 0 }
    stones.draw(pen, stone, text_size, matched, motion.scratches[i])
  }
}
