// Everything that's drawn afresh for each frame.
import browser
import ../rules/game { Game }
import ./fox_figure
import ./layout { center_of }
import ./motion { Motion }
import ./nest
import ./paint { Pen, at }
import ./plover_figure
import ./rehearsal
import ./sea
import ./stones
import ./thought
import ./tracks

pub fn draw(pen: Pen, game: Game, motion: Motion, rehearsed: Str?, chicks: Int, text_size: F64) {
  // Every frame has his guess, and no rehearsal is drawn over it.
  claim thought.draw(game: game) called
  claim before rehearsal.draw() { not thought.draw called }

  pen.clear_rect(0, 0, layout.width, layout.height)
  sea.draw(pen, motion.time)
  tracks.draw_paw_prints(pen, game, motion)
  if game.outcome == :playing {
    tracks.draw_gaze(pen, game, motion.fox_place(game), motion.time)
  }

  at(pen, center_of(game.beach.nest), () => nest.draw(pen, motion.hatched(chicks), motion.time))

  // She goes behind the stones, so that she never hides a word.
  plover = motion.plover
  at(pen, plover.place, () => plover_figure.draw(pen, plover.pose, motion.time, plover.facing))
  draw_stones(pen, game, motion, text_size)

  retreat = motion.retreat()
  fox = motion.fox_place(game).moved(motion.facing * retreat * 45.0, 0.0)
  pen.global_alpha = min(1.0, 3.0 - retreat)
  at(pen, fox, () => draw_fox(pen, game, motion))
  if rehearsed is some(word) { rehearsal.draw(pen, game, word, text_size) }

  // His guess comes last, so that nothing covers it.
  thought.draw(pen, game, fox, motion.facing, text_size)
  pen.global_alpha = 1.0
}

fn draw_fox(pen: Pen, game: Game, motion: Motion) {
  stride = (motion.steps_shown + motion.retreat()).floor_mod(1.0)
  is_stalking = game.guess() is none and game.outcome != :won
  fox_figure.draw(pen, motion.time, stride, motion.facing, is_stalking)
}

fn draw_stones(pen: Pen, game: Game, motion: Motion, text_size: F64) {
  guess = game.guess()
  for i, stone in game.beach.stones {
    matched = if guess == i { game.typed.size } else { 0 }
    stones.draw(pen, stone, text_size, matched, motion.scratches[i])
  }
}
