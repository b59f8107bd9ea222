// Everything that's drawn afresh for each frame.
import browser
import ../rules/game { Game }
import ./layout { center_of }
import ./nest
import ./paint { Pen, at }
import ./sea
import ./stones

pub fn draw(pen: Pen, game: Game, time: F64, text_size: F64) {
  pen.clear_rect(0, 0, layout.width, layout.height)
  sea.draw(pen, time)
  at(pen, center_of(game.beach.nest), () => nest.draw(pen, 3))
  for stone in game.beach.stones { stones.draw(pen, stone, text_size, 0, 0.0) }
}
