// A game together with all else that its score depends on, and the text that it's kept as between
// visits. That text holds only the player's moves, and reading it plays them again. So whatever it
// says, what comes back is a game that the rules allow.
import json { Json }
import ./design { Design }
import ./game { Game, Letter }
import ./level { Level }
import ./levels { levels }
import ./moves { entering, with_enter, with_keys, with_letter }
import ./ruling
import ./tides

pub type Round {
  pub readonly level: Level,
  pub readonly game: Game,
  pub readonly was_helped: Bool = false,
}
  // The beach and the moves settle everything else about a game, so they're all that has to be
  // kept.
  claim if @game.outcome == :playing {
    identical(@game, replayed(@level, @game.turns.map(turn => turn.word), @game.typed))
  }

  // Whatever is added later, nothing short of a new round forgives a hint.
  claim every pub method {
    if old @was_helped { @was_helped }
  }

spec fn with_words(start: Game, words: [Text]) -> Game {
  word = words.last() else return start
  entering(with_words(start, words[..words.size - 1]), word.bytes)
}

spec fn replayed(level: Level, words: [Text], typed: Str) -> Game {
  with_keys(with_words(Game(level.beach), words), typed.bytes)
}

pub fn Round.new(level: Level) -> Round {
  claim identical(result.game, Game(level.beach)) and result.level == level
  claim not result.was_helped

  Round { level, game: Game(level.beach) }
}

pub fn Round.type_letter(edit self, letter: Letter) {
  claim identical(@game, with_letter(old @game, letter))
  claim @level == old @level and @was_helped == old @was_helped

  @game.type_letter(letter)
}

pub fn Round.finish_word(edit self) {
  claim identical(@game, with_enter(old @game))
  claim @level == old @level and @was_helped == old @was_helped

  @game.finish_word()
}

pub fn Round.note_hint(edit self) {
  claim @was_helped and identical(@game, old @game) and @level == old @level

  @was_helped = true
}

// Takes the design's name, if it's a design of this very beach.
pub fn Round.rename(edit self, design: Design) {
  claim identical(@game, old @game) and @was_helped == old @was_helped
  claim @level == if @level.is_made { (old @level).renamed(@level.name) } else { old @level }

  if @level.is_made and Design.of(@level).sketch == design.sketch {
    @level = @level.renamed(design.name)
  }
}

// No field has a default, so that losing one can't forgive a hint or drop a letter.
data Kept { beach: Text, words: List<Text>, typed: Text, was_helped: Bool }
Kept is Json { is_saved = true }

fn Round.kept(self) -> Kept {
  words = @game.turns.map(turn => turn.word)
  Kept { beach: reference_to(@level), words, typed: @game.typed, was_helped: @was_helped }
}

// A game that's over isn't kept.
pub fn Round.to_text(self) -> Text? {
  claim (result is none) == (@game.outcome != :playing)

  if @game.outcome != :playing { return none }
  json.encode(@kept())
}

pub fn Round.from_text(text: Str) -> Round? {
  // Whatever the text holds, it can't bring back a game that's over, or other moves than it lists.
  claim if result is some(round) {
    round.game.outcome == :playing and json.try_decode<Kept>(text) == round.kept()
  }

  kept = try json.try_decode<Kept>(text)
  round = kept.replay(try level_at(kept.beach))

  // The game takes no notice of an empty word or of a key that isn't a capital, so a text that has
  // one doesn't match what it led to.
  if round.game.outcome != :playing or round.kept() != kept { return none }
  round
}

// No letter is lost or added, no scratch is healed and no hint is forgiven.
pub proof fn comes_back_as_it_was_left(round: Round) {
  require level_at(reference_to(round.level)) == round.level
  claim if round.to_text() returns some(text) {
    if Round.from_text(text) returns back { back == round }
  }
}

fn Kept.replay(self, level: Level) -> Round {
  claim identical(result.game, replayed(level, @words, @typed))
  claim result.level == level and result.was_helped == @was_helped

  var round = Round(level)
  for done, word in @words {
    invariant identical(round.game, with_words(Game(level.beach), @words[..done]))

    round.press_keys(word)
    round.finish_word()
  }

  round.press_keys(@typed)
  if @was_helped { round.note_hint() }
  round
}

fn Round.press_keys(edit self, keys: Str) {
  claim identical(@game, with_keys(old @game, keys.bytes))
  claim @level == old @level and @was_helped == old @was_helped

  for done, key in keys.bytes {
    invariant identical(@game, with_keys(old @game, keys.bytes[..done]))

    if Letter.of(key) is some(letter) { @type_letter(letter) }
  }
}

// A made beach is written out whole, so that its game doesn't depend on its being in My beaches.
fn reference_to(level: Level) -> Text {
  if level.is_made { Design.of(level).to_code() } else { level.name }
}

fn level_at(reference: Str) -> Level? {
  if Design.from_code(reference) is some(design) { return ruling.level_for(design) }
  if tides.date_in(reference) is some(date) { return tides.level_for(date) }
  levels.first_where(level => level.name == reference)
}
