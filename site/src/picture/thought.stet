// The bubble over the fox's head, which always holds his guess.
import browser
import ../rules/game { Game }
import ./bubble { Bubble, Caption }
import ./layout { Point }
import ./paint { Pen, at, cream, line, oval, set_font, shape }

pub fn draw(pen: Pen, game: Game, fox: Point, facing: F64, text_size: F64) {
  // The words of his guess are written, and no others.
  claim write called
  claim before write(_, caption, _) { caption == bubble.caption(game) }

  thought = bubble.caption(game)
  color = thought.color
  Bubble { center, half, radius, letter_size: size } =
    bubble.place(thought.words.size, fox, facing, text_size)
  puff = center.moved(0.0, size).part_way_to(fox.moved(facing * 22.0, -64.0), 0.6)
  oval(pen, color, puff.x, puff.y, 5.5, 5.0)
  oval(pen, cream, puff.x, puff.y, 3.3, 2.8)

  at(pen, center, () => {
    straight = 2.0 * (half - radius)
    end = "a{radius} {radius} 0 0 1 0"
    outline = "M{-straight / 2.0} {-radius} h{straight} {end} {2.0 * radius} h{-straight} {end} {-2.0 * radius}"
    shape(pen, cream, outline)
    line(pen, color, 2.5, outline)
    write(pen, thought, size)
  })
}

fn write(pen: Pen, caption: Caption, size: F64) {
  set_font(pen, size)
  pen.fill_style = caption.color
  pen.fill_text(caption.words, 0, size * 0.06)
}
