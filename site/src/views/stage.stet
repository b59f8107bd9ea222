// The picture is two canvases: the ground, which seldom changes, and the scene on top of it.
import browser
import ../picture/ground
import ../picture/layout
import ../picture/motion { Motion }
import ../picture/paint { Pen }
import ../picture/scene
import ../rules/game { Game }
import ../rules/grid
import ../session

const widest_canvas = 2400

pub view Stage() {
  // A reset of the browser's graphics wipes both. The scene is drawn at each frame anyway.
  <canvas
    id="ground"
    aria-hidden="true"
    on.mount={element.on_contextrestored(_ => paint_ground(element.width))}
  ></canvas>
  <canvas
    id="scene"
    role="img"
    aria-label={describe(session.game)}
    on.mount={await animate(element)}
  ></canvas>
}

// What the picture shows, for someone who can't see it.
fn describe(game: Game) -> Text {
  var sentences: List<Text> = ["The beach."]
  for i, stone in game.beach.stones {
    ground = if game.beach.is_in_dunes(stone.cell) { "in the dunes" } else { "on the sand" }
    steps = grid.distance(game.fox, stone.cell).with_noun("step", "steps")
    scratches = game.record[i].tricks.with_noun("scratch", "scratches")
    sentences.push("{stone.word} is {ground}, {steps} from the fox, with {scratches}.")
  }

  sentences.join(" ")
}

fn animate(canvas: HTMLCanvasElement) {
  loop { await show_attempt(canvas) }
}

// Draws each frame of the present game, and returns when another has begun.
fn show_attempt(canvas: HTMLCanvasElement) {
  attempt = copy session.attempt
  var motion = Motion(session.game)
  var last_frame: F64? = none
  loop {
    now = await Window.next_frame()
    if session.attempt != attempt { return }
    if fit_to_screen(canvas) or last_frame is none { paint_ground(canvas.width) }

    // A hidden tab gets no frames, so a long gap counts as a short one.
    advance(edit motion, min(now - (last_frame else now), 100.0) / 1000.0)
    last_frame = now
    paint_scene(canvas, motion)
  }
}

fn advance(edit motion: Motion, seconds: F64) {
  if Window.matches_media("(prefers-reduced-motion: reduce)") {
    // The waves stay still, and everything else jumps to where it's going.
    motion.advance(session.game, 60.0)
  } else {
    motion.advance(session.game, seconds)
    motion.time += seconds
  }
}

// Gives the canvas a pixel for each of the screen's, and returns whether that changed it.
pub fn fit_to_screen(canvas: HTMLCanvasElement) -> Bool {
  pixels = (F64(canvas.client_width) * window.device_pixel_ratio).to_int_clamped(1, widest_canvas)
  if pixels == canvas.width and canvas.height == height_for(pixels) { return false }
  resize(canvas, pixels)
  true
}

fn paint_scene(canvas: HTMLCanvasElement, motion: Motion) {
  pen = pen_of(canvas) else return
  text_size = layout.text_size(F64(canvas.client_width))
  scene.draw(pen, session.game, motion, session.rehearsed_word, session.chicks, text_size)
}

fn paint_ground(pixels: Int) {
  canvas = document.element("canvas#ground")
  resize(canvas, pixels)
  pen = pen_of(canvas) else return
  beach = session.game.beach
  ground.draw(pen, beach.dunes, beach.nest.column * 100 + beach.fox_start.column)
}

fn resize(canvas: HTMLCanvasElement, pixels: Int) {
  canvas.width = pixels
  canvas.height = height_for(pixels)
}

fn height_for(width: Int) -> Int {
  (F64(width) * layout.height / layout.width).ceil().to_int_clamped()
}

// A pen that draws in the picture's units.
pub fn pen_of(canvas: HTMLCanvasElement) -> Pen? {
  pen = try canvas.get_context("2d")
  scale = F64(canvas.width) / layout.width
  pen.set_transform(scale, 0, 0, scale, 0, 0)
  pen
}
