// Shows what a word would do before it's typed: a hop for each letter, and a pin where he'd stop.
import browser
import math { tau }
import ../rules/game { Game }
import ./fox_figure
import ./layout { Point, center_of, side }
import ./motion { place_after }
import ./paint { Pen, at, cream, danger, line, lure, oval, set_font, shape }
import ./stones

const pin_length = 70.0
const pin_radius = 36.0

pub fn draw(pen: Pen, game: Game, word: Str, text_size: F64) {
  future = game.completing(word) else return
  steps = future.trail[game.trail.size..]
  if steps.is_empty() { return }

  // The pin keeps clear of the fox, his bubble, the nest, the stones and the letters.
  start = center_of(game.fox)
  var taken = [-35.0, 0.0, 35.0].flat_map(x => [start.moved(x, -30.0), start.moved(x, -96.0)])
  taken.push(center_of(game.beach.nest))
  for stone in game.beach.stones { taken.push(stones.face_of(stone, text_size)) }

  hops = List.filled_by(
    steps.size,
    i => (place_after(future, game.trail.size + i), center_of(steps[i].to)),
  )
  for i, (from, to) in hops {
    if from == to { continue }

    // Where he comes back the same way, each hop bulges to its left to keep clear of the other.
    bulge = if hops.has((to, from)) { 0.55 } else { 0.0 }
    bend = from.part_way_to(to, 0.5).moved((to.y - from.y) * bulge, (from.x - to.x) * bulge)
    color = if steps[i].reason == :lured { lure } else { danger }
    line(pen, color, 3.0, "M{from.x} {from.y} Q{bend.x} {bend.y} {to.x} {to.y}")
    oval(pen, color, to.x, to.y, 4.5, 4.5)

    place = from.part_way_to(to, 0.5).part_way_to(bend, 0.5)
    draw_letter(pen, place, word[game.typed.size + i], color, text_size * 0.74)
    taken.push(place)
  }

  // These come last, so that no letter covers them.
  end = center_of(future.fox)
  color = if future.outcome == :lost { danger } else { lure }
  facing = side(future.fox, future.beach.nest)
  draw_pin(pen, end, place_for_pin(end, taken), color, facing)
  draw_ring(pen, end, 18.0, color)
  oval(pen, if steps.last()?.reason == :lured { lure } else { danger }, end.x, end.y, 7.0, 7.0)
}

// The pin stands as upright as it can while its head is inside the picture, and clear of the places
// that are taken.
fn place_for_pin(end: Point, taken: [Point]) -> Point {
  heads = [0, -1, 1, -2, 2, -3, 3, -4, 4, -5, 5, 6].map(hour => {
    angle = F64(hour) * tau / 12.0
    end.moved(pin_length * angle.sin(), -pin_length * angle.cos())
  })

  heads
      .filter(head => pin_radius <= head.x <= layout.width - pin_radius and head.y >= pin_radius)
      .min_by(head => taken.count(place => place.distance_to(head) < pin_radius + 22.0))
    else panic("every cell has room on some side")
}

fn draw_pin(pen: Pen, end: Point, head: Point, color: Str, facing: F64) {
  (x, y) = ((end.y - head.y) * 0.3, (head.x - end.x) * 0.3)
  shape(pen, color, "M{end.x} {end.y} L{head.x + x} {head.y + y} L{head.x - x} {head.y - y} Z")
  draw_ring(pen, head, pin_radius, color)
  at(pen, head.moved(facing * 4.0, 16.0), () => {
    pen.scale(0.52, 0.52)
    fox_figure.draw(pen, 0.0, 0.0, facing, false)
  })
}

fn draw_ring(pen: Pen, center: Point, radius: F64, color: Str) {
  oval(pen, color, center.x, center.y, radius, radius)
  oval(pen, cream, center.x, center.y, radius - 4.0, radius - 4.0)
}

fn draw_letter(pen: Pen, place: Point, letter: u8, color: Str, size: F64) {
  oval(pen, color, place.x, place.y, size * 0.72, size * 0.72)
  set_font(pen, size)
  pen.fill_style = cream
  pen.fill_text("{Char(letter)}", place.x, place.y + size * 0.06)
}
