// All that the player can do to the game, and what the page keeps track of beside it.
import ./current
import ./my_beaches
import ./results
import ./rules/design { Design }
import ./rules/draft { Draft }
import ./rules/game { Letter }
import ./rules/hints { Answer }
import ./rules/level { Level }
import ./rules/score
import ./sound

pub live level = current.level
pub live game = current.game
pub live hint = current.hint
pub live is_trial = current.is_trial

// This counts the games that have come onto the screen, so that the picture can tell a new one.
pub var attempt = 0

pub live feats = score.feats(@game, @level.par, current.was_helped)
pub live chicks = if @is_trial { 0 } else { @feats.chicks() }
pub live words_and_par = "{@game.turns.size.with_noun("word", "words")}, par {@level.par}"

pub var is_ending_shown = false

// The pause lets the fox finish running, and keeps the last keys of a word away from the ending's
// buttons.
task show_ending {
  restart on @game.outcome, @attempt

  @is_ending_shown = false
  if @game.outcome == :playing { return }
  await sleep(1200ms)
  @is_ending_shown = true
}

// The word whose route is drawn on the beach. Typing clears it, to leave the stage to the plover.
pub var rehearsed_word: Text? = none

pub fn rehearse(word: Str?) { @rehearsed_word = word }

pub live is_erasing_refused = refuse_to_erase.running

pub fn type_letter(letter: Letter) {
  if @game.outcome != :playing { return }
  refuse_to_erase.stop()
  @rehearsed_word = none
  current.type_letter(letter)
  sound.after_letter(@game)
}

pub fn finish_word() {
  if @game.outcome != :playing or @game.typed.is_empty() { return }
  refuse_to_erase.stop()
  current.finish_word()
  sound.after_word(@game)

  if @chicks > 0 { results.record(@level.key(), @chicks) }
}

// While a button has the focus, Enter presses it. This lets Enter end the word again.
pub fn return_to_word() {
  if @game.outcome == :playing and not @game.typed.is_empty() { Window.focus("game") }
}

// Backspace does nothing, and the page says so for as long as this runs.
pub action refuse_to_erase() {
  restart if running

  await sleep(1500ms)
}

pub action ask_for_hint() {
  skip if running

  // The search can take a moment, so the button first gets a frame in which to say so.
  await sleep(50ms)
  if @game.outcome != :playing { return }
  current.note_hint(Answer(@game))

  // The advice may be to press Enter, which would otherwise ask again.
  return_to_word()
}

pub fn start_over() { play(copy @level) }

// Choosing the beach that's being played mustn't throw the game away.
pub fn choose(level: Level) {
  if level.key() == @level.key() and @game.outcome == :playing {
    current.keep()
  } else {
    play(level)
  }
}

// Returns false if the browser won't save it. A game on that beach carries on under its new name.
pub fn save_beach(level: Level) -> Bool {
  current.rename(Design.of(level))
  my_beaches.save(level)
}

fn play(level: Level) {
  current.begin(level)
  start_attempt()
}

pub fn move_on(level: Level) {
  if current.move_on(level) { start_attempt() }
}

pub fn close_maker() {
  current.close_maker()
  Window.focus("game")
}

// What a link's Play does, on whichever screen it finds the player.
pub fn play_sent_beach(level: Level) {
  // The player's own game has to be back first, or the rest would be done to the trial.
  end_trial()
  close_maker()

  // Saving renames a game that's already on this beach, and choosing then keeps it under that name.
  // If the browser won't save, my_beaches.unsaved has the page say so.
  _ = save_beach(level)
  choose(level)
}

pub fn begin_trial(level: Level, draft: Draft) {
  current.begin_trial(level, draft)
  change_over()
  Window.focus("game")

  // On a phone, the maker has been scrolled down to its last row.
  Window.scroll_to("game")
}

pub fn end_trial() {
  if not @is_trial { return }
  current.end_trial()
  change_over()
}

// Nothing that's under way carries over from the game to a trial, or back.
fn change_over() {
  refuse_to_erase.stop()
  leave_attempt()
}

fn start_attempt() {
  leave_attempt()
  Window.focus("game")
}

fn leave_attempt() {
  @attempt += 1
  ask_for_hint.stop()
  @rehearsed_word = none
}
