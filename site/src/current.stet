// The beach and the game that are on the screen. Only this file can change them, so each function
// here claims just what it does to the game, and app.stet says which controls may lead to each.
import ./results
import ./rules/game { Game, Letter, with_enter, with_letter }
import ./rules/levels { Level }

pub var level = results.progress.opening_level()
pub var game = Game(@level.beach)

pub fn type_letter(letter: Letter) {
  claim identical(@game, with_letter(old @game, letter)) and @level == old @level

  @game.type_letter(letter)
}

pub fn finish_word() {
  claim identical(@game, with_enter(old @game)) and @level == old @level

  @game.finish_word()
}

pub fn begin(level: Level) {
  claim identical(@game, Game(level.beach)) and @level == level

  @level = level
  @game = Game(level.beach)
}

// Begins a new game only if this one is over, and returns whether it did.
pub fn move_on(level: Level) -> Bool {
  claim result == (old @game.outcome != :playing)
  claim if result { identical(@game, Game(level.beach)) } else { identical(@game, old @game) }

  // A win is saved under the level's name, so the level has to change with the game.
  claim @level == if result { level } else { old @level }

  if @game.outcome == :playing { return false }
  begin(level)
  true
}
