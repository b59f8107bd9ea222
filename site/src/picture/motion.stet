// The game moves at once, and the picture catches up. This holds how far it has got.
import ../rules/game { Game }
import ./layout { Point, center_of, side }
import ./plover { Plover }

pub data Motion {
  // Seconds on the clock that drives the waves and the wagging.
  time: F64 = 0.0,
  // How many steps of his trail the fox has been shown to take.
  steps_shown: F64 = 0.0,
  // This is 1 when he faces right and -1 when he faces left, and between them as he turns.
  facing: F64,
  // The scratches that show on each stone.
  scratches: List<F64>,
  plover: Plover,
  // Seconds since he took the last step of a game that's won.
  since_ending: F64 = 0.0,
}

// The picture starts with nothing to catch up on, so a game that was kept isn't replayed.
pub fn Motion.new(game: Game) -> Motion {
  Motion {
    steps_shown: F64(game.trail.size),
    facing: resting_side(game),
    scratches: game.record.map(memory => F64(memory.tricks)),
    plover: Plover(game),
  }
}

// He faces the way that he last ran, or the nest if he hasn't moved.
fn resting_side(game: Game) -> F64 {
  for steps in reverse 0..game.trail.size {
    heading = heading_after(game, steps)
    if heading != 0.0 { return heading.sign() }
  }

  side(game.fox, game.beach.nest)
}

fn approach(value: F64, goal: F64, most: F64) -> F64 { value + (goal - value).clamp(-most, most) }

// Where the fox stood after this many steps.
pub fn place_after(game: Game, steps: Int) -> Point {
  center_of(if steps == 0 { game.beach.fox_start } else { game.trail[steps - 1].to })
}

// How far to the right his next step took him.
fn heading_after(game: Game, steps: Int) -> F64 {
  place_after(game, steps + 1).x - place_after(game, steps).x
}

pub fn Motion.whole_steps(self) -> Int { @steps_shown.floor().to_int_clamped() }

pub fn Motion.is_fox_running(self, game: Game) -> Bool { @whole_steps() < game.trail.size }

pub fn Motion.fox_place(self, game: Game) -> Point {
  last = place_after(game, @whole_steps())
  if not @is_fox_running(game) { return last }
  last.part_way_to(place_after(game, @whole_steps() + 1), @steps_shown - @steps_shown.floor())
}

pub fn Motion.advance(edit self, game: Game, seconds: F64) {
  // The further he falls behind a quick typist, the faster he runs.
  steps = F64(game.trail.size)
  pace = 4.5 + 3.0 * (steps - @steps_shown)
  @steps_shown = min(steps, @steps_shown + pace * seconds)

  if @is_fox_running(game) {
    heading = heading_after(game, @whole_steps())
    if heading != 0.0 { @facing = approach(@facing, heading.sign(), 16.0 * seconds) }
  } else if game.outcome == :won {
    @since_ending += seconds
    @facing = approach(@facing, side(game.beach.nest, game.fox), 16.0 * seconds)
  } else {
    @facing = approach(@facing, if @facing < 0.0 { -1.0 } else { 1.0 }, 16.0 * seconds)
  }

  @plover.advance(game, @fox_place(game), seconds)
  for i, memory in game.record {
    @scratches[i] = approach(@scratches[i], F64(memory.tricks), 2.5 * seconds)
  }
}

// After a win he stands puzzled for a moment, and then trots off. This is how far, in steps.
pub fn Motion.retreat(self) -> F64 { ((@since_ending - 0.9) * 2.5).clamp(0.0, 3.0) }

// How many of the chicks are out. They hatch one at a time.
pub fn Motion.hatched(self, chicks: Int) -> Int {
  (@since_ending / 0.4).floor().to_int_clamped(0, chicks)
}
