// What the tests of the rules share.
import ./game { Game }

// This tries every sequence, and skips nothing.
pub fn can_win_in(game: Game, words: Int) -> Bool {
  if game.outcome != :playing or words == 0 { return game.outcome == :won }
  game.beach.words.any(word => can_win_in(game.after(word), words - 1))
}

// The same from within a word, whose completion counts as the first.
pub fn can_finish_in(game: Game, words: Int) -> Bool {
  words > 0 and game.beach.words.any(word => {
    word.strip_prefix(game.typed) is some(rest) and can_win_in(game.after(rest), words - 1)
  })
}
