// Shows what a word would do before it's typed: a hop for each letter, and a ghost where he'd stop.
import browser
import ../rules/game { Game }
import ../rules/grid
import ./fox_figure
import ./layout { Point, center_of }
import ./motion { place_after }
import ./paint { Pen, at, cream, danger, line, lure, oval, set_font }

pub fn draw(pen: Pen, game: Game, word: Str, text_size: F64) {
  future = game.completing(word) else return
  steps = future.trail[game.trail.size..]
  if steps.is_empty() { return }

  draw_ghost(pen, game, future)
  hops = List.filled_by(
    steps.size,
    i => (place_after(future, game.trail.size + i), center_of(steps[i].to)),
  )
  for i, (from, to) in hops {
    if from == to { continue }

    // Where he comes back the same way, each hop bulges to its left to keep clear of the other.
    bulge = if hops.has((to, from)) { 0.55 } else { 0.0 }
    bend = from.part_way_to(to, 0.5).moved((to.y - from.y) * bulge, (from.x - to.x) * bulge)
    color = if steps[i].reason == :lured { lure } else { danger }
    line(pen, color, 3.0, "M{from.x} {from.y} Q{bend.x} {bend.y} {to.x} {to.y}")
    oval(pen, color, to.x, to.y, 4.5, 4.5)

    letter = word[game.typed.size + i]
    draw_letter(
      pen,
      from.part_way_to(to, 0.5).part_way_to(bend, 0.5),
      letter,
      color,
      text_size * 0.74,
    )
  }
}

fn draw_ghost(pen: Pen, game: Game, future: Game) {
  color = if future.outcome == :lost { danger } else { lure }
  facing = if future.beach.nest.column < future.fox.column { -1.0 } else { 1.0 }
  at(pen, center_of(future.fox), () => {
    line(pen, color, 4.0, "M-30 2 a30 14 0 1 0 60 0 a30 14 0 1 0 -60 0")

    // Any nearer, and it would look as if he had two heads.
    if grid.distance(game.fox, future.fox) >= 2 {
      pen.global_alpha = 0.35
      fox_figure.draw(pen, 0.0, 0.0, facing, false)
    }
  })
}

fn draw_letter(pen: Pen, place: Point, letter: u8, color: Str, size: F64) {
  oval(pen, color, place.x, place.y, size * 0.72, size * 0.72)
  set_font(pen, size)
  pen.fill_style = cream
  pen.fill_text("{Char(letter)}", place.x, place.y + size * 0.06)
}
