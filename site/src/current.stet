// What's on the screen, and what waits behind it. Only this file can change them, so each function
// here claims just what it does to the game, and app.stet says which controls may lead to each.
import ./kept
import ./my_beaches
import ./results
import ./rules/design { Design }
import ./rules/draft { Draft }
import ./rules/game { Game, Letter }
import ./rules/hints { Answer }
import ./rules/level { Level }
import ./rules/moves { with_enter, with_letter }
import ./rules/round { Round }

// The maker opens with this draft, and holds the changes to it. A trial looks like the game.
pub type Screen = game | maker(Draft) | trial(Waiting)

// All that a trial sets aside: the player's game, its hint, and the maker's work.
pub type Waiting { round: Round, answer: Answer?, draft: Draft }

pub var screen = Screen.game

// This is the trial's round during a trial, and otherwise the player's, which the maker leaves
// alone. What's kept is read just once, as the page opens.
var round = under_saved_name(kept.load() else Round(results.progress.opening_level()))

fn under_saved_name(take opening: Round) -> Round {
  for design in my_beaches.designs { opening.rename(design) }
  opening
}

// The round's last hint. It lasts until the end of the word that it's for, or until a letter strays
// from it.
var answer: Answer? = none

pub live is_trial = @screen is :trial(_)
pub live level = @round.level
pub live game = @round.game
pub live was_helped = @round.was_helped
pub live hint = if @answer is some(answer) { answer.hint_for(@game) } else { none }

pub fn type_letter(letter: Letter) {
  claim identical(@round.game, with_letter(old @round.game, letter))
  claim @round.level == old @round.level and @round.was_helped == old @round.was_helped
  claim identical(@screen, old @screen)
  claim if not @is_trial { kept.save(round: @round) called }

  @round.type_letter(letter)
  keep()
}

pub fn finish_word() {
  claim identical(@round.game, with_enter(old @round.game))
  claim @round.level == old @round.level and @round.was_helped == old @round.was_helped
  claim identical(@screen, old @screen)
  claim if not @is_trial { kept.save(round: @round) called }

  @round.finish_word()
  @answer = none
  keep()
}

pub fn note_hint(take answer: Answer) {
  claim identical(@round.game, old @round.game)
  claim @round.level == old @round.level and @round.was_helped
  claim identical(@screen, old @screen)
  claim if not @is_trial { kept.save(round: @round) called }

  @round.note_hint()
  @answer = answer
  keep()
}

// This keeps nothing, since the game that's kept may be another tab's.
pub fn rename(design: Design) {
  claim identical(@round.game, old @round.game) and @round.was_helped == old @round.was_helped
  claim @round.level == (old @round.level).renamed(@round.level.name)
  claim identical(@screen, old @screen)

  @round.rename(design)
}

pub fn begin(level: Level) {
  claim identical(@round.game, Game(level.beach))
  claim @round.level == level and not @round.was_helped
  claim identical(@screen, old @screen)
  claim if not @is_trial { kept.save(round: @round) called }

  @round = Round(level)
  @answer = none
  keep()
}

// Begins a new game only if this one is over, and returns whether it did.
pub fn move_on(level: Level) -> Bool {
  claim result == (old @round.game.outcome != :playing)

  // A win is saved under the level's key, so the level has to change with the game.
  claim identical(@round, if result { Round(level) } else { old @round })
  claim identical(@screen, old @screen)
  claim if result and not @is_trial {
    kept.save(round: @round) called
  } else {
    kept.save never called
  }

  if @round.game.outcome == :playing { return false }
  begin(level)
  true
}

// Neither of these two touches the game, or can end a trial.
pub fn open_maker() {
  claim identical(@round, old @round)
  claim if old @screen is :game { @screen is :maker(_) } else { identical(@screen, old @screen) }

  if @screen is :game { @screen = :maker(Draft { design: Design.of(@round.level) }) }
}

pub fn close_maker() {
  claim identical(@round, old @round)
  claim identical(@screen, if old @screen is :maker(_) { Screen.game } else { old @screen })

  if @screen is :maker(_) { @screen = :game }
}

pub fn begin_trial(level: Level, draft: Draft) {
  claim identical(@round, Round(level)) and @answer is none
  claim if old @is_trial {
    identical(@screen, old @screen)
  } else {
    identical(@screen, :trial(Waiting { round: old @round, answer: old @answer, draft }))
  }

  if not @is_trial {
    @screen = :trial(Waiting { round: @round, answer: @answer, draft })
  }

  @round = Round(level)
  @answer = none
}

pub fn end_trial() {
  claim if old @screen is :trial(waiting) {
    identical(@round, waiting.round)
      and identical(@answer, waiting.answer)
      and identical(@screen, :maker(waiting.draft))
  } else {
    identical(@round, old @round) and identical(@screen, old @screen)
  }

  :trial(waiting) = copy @screen else return
  @round = waiting.round
  @answer = waiting.answer
  @screen = :maker(waiting.draft)
}

// Makes this the game that the next visit opens with, in place of any other tab's. A trial is
// never kept.
pub fn keep() {
  claim identical(@round, old @round)
  claim if not @is_trial { kept.save(round: @round) called }

  if not @is_trial { kept.save(@round) }
}
