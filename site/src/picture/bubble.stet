// What the bubble over the fox's head says, and where it goes.
import ../rules/game { Game }
import ./layout { Point, width }
import ./paint { danger, letter_pitch, lure }

pub data Caption { words: Text, color: Text }

pub fn caption(game: Game) -> Caption {
  claim if game.outcome != :won {
    match game.guess() {
      some(stone) => result.words == game.beach.stones[stone].word + "?" and result.color == lure
      none => result.words.starts_with("eggs") and result.color == danger
    }
  }

  if game.outcome == :won { return Caption { words: "???", color: lure } }
  if game.guess() is some(stone) {
    return Caption { words: "{game.record[stone].word}?", color: lure }
  }

  Caption { words: if game.typed.is_empty() { "eggs..." } else { "eggs!" }, color: danger }
}

// A box with round ends, which reaches `half` to each side of its center and `radius` up and down.
pub data Bubble { center: Point, half: F64, radius: F64, letter_size: F64 }

pub fn place(letters: Int, fox: Point, facing: F64, text_size: F64) -> Bubble {
  // He's on the grid or between two of its cells. motion.tests checks that, and tides.tests the
  // length of the words.
  spec is_real = 1 <= letters <= 40
    and 21.0 <= text_size <= 28.0
    and -1.0 <= facing <= 1.0
    and 80.0 <= fox.x <= 920.0
    and 92.0 <= fox.y <= 572.0
  spec x = result.center.x
  spec y = result.center.y

  // It's wholly inside the picture, outline and all.
  claim if is_real { x - result.half >= 2.0 and x + result.half <= width - 2.0 }
  claim if is_real {
    y - result.radius >= 2.0 and y + result.radius <= layout.shoreline
  }

  // It's above his back, and near enough to be his.
  claim if is_real {
    40.0 <= fox.y - (y + result.radius) <= 90.0 and (x - fox.x).abs() <= result.half + 20.0
  }

  // The letters fit in it, and aren't much smaller than those on the stones.
  claim if is_real {
    F64(letters) * letter_pitch * result.letter_size <= 2.0 * result.half
  }

  claim if is_real { 0.9 * text_size <= result.letter_size <= 2.0 * result.radius }

  size = text_size * 0.92
  half = (F64(letters) * letter_pitch + 1.0) * size / 2.0

  // On the top row there's no room above him, so it goes over his back.
  wanted = if fox.y < 120.0 {
    fox.moved(-facing * (half + 16.0), -62.0)
  } else {
    fox.moved(facing * 6.0, -96.0)
  }

  center = Point { x: wanted.x.clamp(half + 6.0, width - half - 6.0), y: wanted.y }
  Bubble { center, half, radius: size * 0.8, letter_size: size }
}
