// What the tests of the rules share.
import ./design { Design }
import ./game { Game }
import ./grid { cell }
import ./levels { Level, levels }
import ./ruling

// A copy of First Flutter, with the fox this many cells to the right.
pub fn flutter_design(name: Str, cells: Int) -> Design {
  var design = Design { ..Design.of(levels[0]), name }
  design.sketch.fox_start = cell(10 + 2 * cells, 6)
  design
}

pub fn made(design: Design) -> Level { ruling.level_for(design) else panic("it isn't playable") }

// This tries every sequence, and skips nothing.
pub fn can_win_in(game: Game, words: Int) -> Bool {
  if game.outcome != :playing or words == 0 { return game.outcome == :won }
  game.beach.words.any(word => can_win_in(game.after(word), words - 1))
}

// The same from within a word, whose completion counts as the first.
pub fn can_finish_in(game: Game, words: Int) -> Bool {
  words > 0 and game.beach.words.any(word => {
    word.strip_prefix(game.typed) is some(rest) and can_win_in(game.after(rest), words - 1)
  })
}
