// A game together with all else that its score depends on, and the text that it's kept as between
// visits. That text holds only the player's moves, and reading it plays them again. So whatever it
// says, what comes back is a game that the rules allow.
import json { Json }
import ./game { Game, Letter }
import ./levels { Level, levels }
import ./tides

pub type Round {
  pub readonly level: Level,
  pub readonly game: Game,
  pub readonly was_helped: Bool = false,
}

pub fn Round.new(level: Level) -> Round { Round { level, game: Game(level.beach) } }

pub fn Round.type_letter(edit self, letter: Letter) { @game.type_letter(letter) }

pub fn Round.finish_word(edit self) { @game.finish_word() }

pub fn Round.note_hint(edit self) { @was_helped = true }

// No field has a default, so that losing one can't forgive a hint or drop a letter.
data Kept { beach: Text, words: List<Text>, typed: Text, was_helped: Bool }
Kept is Json { is_saved = true }

fn Round.kept(self) -> Kept {
  words = @game.turns.map(turn => turn.word)
  Kept { beach: @level.name, words, typed: @game.typed, was_helped: @was_helped }
}

// A game that's over isn't kept.
pub fn Round.to_text(self) -> Text? {
  if @game.outcome != :playing { return none }
  json.encode(@kept())
}

pub fn Round.from_text(text: Str) -> Round? {
  kept = try json.try_decode<Kept>(text)
  var round = Round(try level_named(kept.beach))
  for word in kept.words {
    round.press_keys(word)
    round.finish_word()
  }

  round.press_keys(kept.typed)
  if kept.was_helped { round.note_hint() }

  // The game takes no notice of an empty word or of a key that isn't a capital, so a text that has
  // one doesn't match what it led to.
  if round.game.outcome != :playing or round.kept() != kept { return none }
  round
}

fn Round.press_keys(edit self, keys: Str) {
  for key in keys.bytes {
    if Letter.of(key) is some(letter) { @type_letter(letter) }
  }
}

fn level_named(name: Str) -> Level? {
  if tides.date_in(name) is some(date) { return tides.level_for(date) }
  levels.first_where(level => level.name == name)
}
