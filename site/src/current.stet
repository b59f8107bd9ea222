// The beach and the game that are on the screen. Only this file can change them, so each function
// here claims just what it does to the game, and app.stet says which controls may lead to each.
import ./kept
import ./my_beaches
import ./results
import ./rules/design { Design }
import ./rules/game { Game, Letter, with_enter, with_letter }
import ./rules/levels { Level }
import ./rules/round { Round }

// What's kept is read just once, as the page opens.
var round = under_saved_name(kept.load() else Round(results.progress.opening_level()))

fn under_saved_name(take opening: Round) -> Round {
  for design in my_beaches.designs { opening.rename(design) }
  opening
}

// During a trial, the round above is the trial's, and the player's game waits here.
var waiting: Round? = none

pub live is_trial = @waiting is not none
pub live level = @round.level
pub live game = @round.game
pub live was_helped = @round.was_helped

pub fn type_letter(letter: Letter) {
  claim identical(@round.game, with_letter(old @round.game, letter))
  claim @round.level == old @round.level and @round.was_helped == old @round.was_helped
  claim identical(@waiting, old @waiting)
  claim if not @is_trial { kept.save(round: @round) called }

  @round.type_letter(letter)
  keep()
}

pub fn finish_word() {
  claim identical(@round.game, with_enter(old @round.game))
  claim @round.level == old @round.level and @round.was_helped == old @round.was_helped
  claim identical(@waiting, old @waiting)
  claim if not @is_trial { kept.save(round: @round) called }

  @round.finish_word()
  keep()
}

pub fn note_hint() {
  claim identical(@round.game, old @round.game)
  claim @round.level == old @round.level and @round.was_helped
  claim identical(@waiting, old @waiting)
  claim if not @is_trial { kept.save(round: @round) called }

  @round.note_hint()
  keep()
}

// This keeps nothing, since the game that's kept may be another tab's.
pub fn rename(design: Design) {
  claim identical(@round.game, old @round.game) and @round.was_helped == old @round.was_helped
  claim @round.level == (old @round.level).renamed(@round.level.name)
  claim identical(@waiting, old @waiting)

  @round.rename(design)
}

pub fn begin(level: Level) {
  claim identical(@round.game, Game(level.beach))
  claim @round.level == level and not @round.was_helped
  claim identical(@waiting, old @waiting)
  claim if not @is_trial { kept.save(round: @round) called }

  @round = Round(level)
  keep()
}

// Begins a new game only if this one is over, and returns whether it did.
pub fn move_on(level: Level) -> Bool {
  claim result == (old @round.game.outcome != :playing)

  // A win is saved under the level's key, so the level has to change with the game.
  claim identical(@round, if result { Round(level) } else { old @round })
  claim identical(@waiting, old @waiting)
  claim if result and not @is_trial {
    kept.save(round: @round) called
  } else {
    kept.save never called
  }

  if @round.game.outcome == :playing { return false }
  begin(level)
  true
}

pub fn begin_trial(level: Level) {
  claim identical(@round, Round(level))
  claim identical(@waiting, some(old @waiting else old @round))

  if not @is_trial { @waiting = @round }
  @round = Round(level)
}

pub fn end_trial() {
  claim identical(@round, old @waiting else old @round) and not @is_trial

  if @waiting.take() is some(round) { @round = round }
}

// Makes this the game that the next visit opens with, in place of any other tab's. A trial is
// never kept.
pub fn keep() {
  claim identical(@round, old @round)
  claim if not @is_trial { kept.save(round: @round) called }

  if not @is_trial { kept.save(@round) }
}
