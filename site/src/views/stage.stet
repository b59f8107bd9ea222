// The picture is two canvases: the ground, which seldom changes, and the scene on top of it.
import browser
import ../picture/ground
import ../picture/layout
import ../picture/motion { Motion }
import ../picture/paint { Pen }
import ../picture/scene
import ../rules/game { Game }
import ../rules/grid
import ../session
import ./canvases { backdrop, fit_to_screen, pen_of }

pub view Stage() {
  live sand = backdrop(session.attempt)

  <canvas id="ground" aria-hidden="true" on.mount={@sand.attach(element)}></canvas>
  <canvas
    id="scene"
    role="img"
    aria-label={describe(session.game)}
    on.mount={await animate(element, @sand)}
  ></canvas>
}

// What the picture shows, for someone who can't see it.
fn describe(game: Game) -> Text {
  var sentences: List<Text> = ["The beach."]
  for i, stone in game.beach.stones {
    ground = if game.beach.is_in_dunes(stone.cell) { "in the dunes" } else { "on the sand" }
    steps = grid.distance(game.fox, stone.cell).with_noun("step", "steps")
    scratches = game.record[i].tricks.with_noun("scratch", "scratches")
    sentences.push("{stone.word} is {ground}, {steps} from the fox, with {scratches}.")
  }

  sentences.join(" ")
}

fn animate(canvas: HTMLCanvasElement, sand: backdrop<Int>) {
  loop { await show_attempt(canvas, sand) }
}

// Draws each frame of the present game, and returns when another has begun.
fn show_attempt(canvas: HTMLCanvasElement, sand: backdrop<Int>) {
  attempt = copy session.attempt
  var motion = Motion(session.game)
  var last_frame: F64? = none
  loop {
    now = await Window.next_frame()
    if session.attempt != attempt { return }
    if sand.pen_if_stale() is some(pen) { paint_ground(pen) }

    // A hidden tab gets no frames, so a long gap counts as a short one.
    advance(edit motion, min(now - (last_frame else now), 100.0) / 1000.0)
    last_frame = now
    paint_scene(canvas, motion)
  }
}

fn advance(edit motion: Motion, seconds: F64) {
  if Window.matches_media("(prefers-reduced-motion: reduce)") {
    // The waves stay still, and everything else jumps to where it's going.
    motion.advance(session.game, 60.0)
  } else {
    motion.advance(session.game, seconds)
    motion.time += seconds
  }
}

fn paint_scene(canvas: HTMLCanvasElement, motion: Motion) {
  _ = fit_to_screen(canvas)
  pen = pen_of(canvas) else return
  text_size = layout.text_size(F64(canvas.client_width))
  scene.draw(pen, session.game, motion, session.rehearsed_word, session.chicks, text_size)
}

fn paint_ground(pen: Pen) {
  // The sand covers only part of the last row of pixels, where the last beach would show through.
  pen.clear_rect(0, 0, layout.width, 2.0 * layout.height)

  // Any number will do, so long as a beach always has the same one and so the same pebbles.
  beach = session.game.beach
  pebble_seed = beach.nest.column * 100 + beach.fox_start.column
  ground.draw(pen, beach.dunes, pebble_seed)
}
