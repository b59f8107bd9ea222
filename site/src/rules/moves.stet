// A player's moves in a form that claims can call, and what's proved about games that are alike.
// The page runs none of this. The rules themselves are in game.stet.
import ./game { Game, Letter }

pub fn with_letter(game: Game, letter: Letter) -> Game {
  var next = game
  next.type_letter(letter)
  next
}

pub fn with_enter(game: Game) -> Game {
  var next = game
  next.finish_word()
  next
}

// The game after the player has pressed each of these keys in turn.
pub spec fn with_keys(game: Game, keys: [u8]) -> Game {
  key = keys.last() else return game
  before = with_keys(game, keys[..keys.size - 1])
  if Letter.of(key) is some(letter) { with_letter(before, letter) } else { before }
}

// The game after the player has pressed these keys, and then Enter.
pub spec fn entering(game: Game, keys: [u8]) -> Game { with_enter(with_keys(game, keys)) }

// Two games are alike if they differ only in the trail and the words that led to them.
pub spec fn are_alike(one: Game, other: Game) -> Bool {
  one.beach == other.beach
    and one.fox == other.fox
    and one.record == other.record
    and one.typed == other.typed
    and one.word_start == other.word_start
    and one.outcome == other.outcome
}

// A proof knows nothing about a move that runs out of memory, so these two say that none does.
pub spec fn can_press(game: Game, keys: [u8]) -> Bool {
  key = keys.last() else return true
  earlier = keys[..keys.size - 1]
  can_press(game, earlier)
    and (if Letter.of(key) is some(letter) {
      with_letter(with_keys(game, earlier), letter) returns _
    })
}

pub spec fn can_enter(game: Game, keys: [u8]) -> Bool {
  can_press(game, keys) and with_enter(with_keys(game, keys)) returns _
}

pub proof fn games_that_are_alike_stay_so(one: Game, other: Game, keys: [u8]) {
  require are_alike(one, other), can_enter(one, keys), can_enter(other, keys)
  claim are_alike(entering(one, keys), entering(other, keys))

  keys_keep_games_alike(one, other, keys)
  enter_keeps_games_alike(with_keys(one, keys), with_keys(other, keys))
}

proof fn keys_keep_games_alike(one: Game, other: Game, keys: [u8]) {
  require are_alike(one, other), can_press(one, keys), can_press(other, keys)
  claim are_alike(with_keys(one, keys), with_keys(other, keys))

  if keys.size > 0 { keys_keep_games_alike(one, other, keys[..keys.size - 1]) }
}

proof fn enter_keeps_games_alike(one: Game, other: Game) {
  require are_alike(one, other), with_enter(one) returns _, with_enter(other) returns _
  claim are_alike(with_enter(one), with_enter(other))
}
