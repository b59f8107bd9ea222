// The beach and the game that are on the screen. Only this file can change them, so each function
// here claims just what it does to the game, and app.stet says which controls may lead to each.
import ./kept
import ./results
import ./rules/game { Game, Letter, with_enter, with_letter }
import ./rules/levels { Level }
import ./rules/round { Round }

// What's kept is read just once, as the page opens.
var round = kept.load() else Round(results.progress.opening_level())

pub live level = @round.level
pub live game = @round.game
pub live was_helped = @round.was_helped

pub fn type_letter(letter: Letter) {
  claim identical(@game, with_letter(old @game, letter)) and @level == old @level

  @round.type_letter(letter)
  keep()
}

pub fn finish_word() {
  claim identical(@game, with_enter(old @game)) and @level == old @level

  @round.finish_word()
  keep()
}

pub fn note_hint() {
  @round.note_hint()
  keep()
}

pub fn begin(level: Level) {
  claim identical(@game, Game(level.beach)) and @level == level

  @round = Round(level)
  keep()
}

// Begins a new game only if this one is over, and returns whether it did.
pub fn move_on(level: Level) -> Bool {
  claim result == (old @game.outcome != :playing)
  claim if result { identical(@game, Game(level.beach)) } else { identical(@game, old @game) }

  // A win is saved under the level's name, so the level has to change with the game.
  claim @level == if result { level } else { old @level }

  if @game.outcome == :playing { return false }
  begin(level)
  true
}

// Makes this the game that the next visit opens with, in place of any other tab's.
pub fn keep() { kept.save(@round) }
