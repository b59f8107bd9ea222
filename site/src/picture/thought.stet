// The bubble over the fox's head, which always holds his guess.
import browser
import ../rules/game { Game }
import ./layout { Point }
import ./paint { Pen, at, cream, danger, letter_pitch, line, lure, oval, set_font, shape }

pub fn draw(pen: Pen, game: Game, fox: Point, facing: F64, text_size: F64) {
  size = text_size * 0.92
  (words, color) = describe(game)
  half = (F64(words.size) * letter_pitch + 1.0) * size / 2.0

  // On the top row there's no room above him, so it goes over his back.
  wanted = if fox.y < 120.0 {
    fox.moved(-facing * (half + 16.0), -62.0)
  } else {
    fox.moved(facing * 6.0, -96.0)
  }

  center = Point { x: wanted.x.clamp(half + 6.0, layout.width - half - 6.0), y: wanted.y }
  puff = center.moved(0.0, size).part_way_to(fox.moved(facing * 22.0, -64.0), 0.6)
  oval(pen, color, puff.x, puff.y, 5.5, 5.0)
  oval(pen, cream, puff.x, puff.y, 3.3, 2.8)

  at(pen, center, () => {
    radius = size * 0.8
    straight = 2.0 * (half - radius)
    end = "a{radius} {radius} 0 0 1 0"
    outline = "M{-straight / 2.0} {-radius} h{straight} {end} {2.0 * radius} h{-straight} {end} {-2.0 * radius}"
    shape(pen, cream, outline)
    line(pen, color, 2.5, outline)
    set_font(pen, size)
    pen.fill_style = color
    pen.fill_text(words, 0, size * 0.06)
  })
}

fn describe(game: Game) -> (Text, Text) {
  if game.outcome == :won { return ("???", lure) }
  if game.guess() is some(stone) { return ("{game.record[stone].word}?", lure) }
  (if game.typed.is_empty() { "eggs..." } else { "eggs!" }, danger)
}
