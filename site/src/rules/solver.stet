// Finds the shortest way to win, for hints and for par. It plays by the game's own rules.
import ./game { Game, entering }
import ./grid { Cell }

// No beach has a par above this, and each further word makes the search several times longer.
pub const longest_plan = 6

// The game after the player has typed each of these words and Enter. It's none if one of them isn't
// listed, doesn't begin with the letters so far, or comes after the game is over.
pub spec fn following(start: Game, plan: [Text]) -> Game? {
  word = plan.last() else return start
  before = try following(start, plan[..plan.size - 1])
  if not before.beach.words.has(word) { return none }
  if before.outcome != :playing or not word.starts_with(before.typed) { return none }
  entering(before, word[before.typed.size..])
}

pub spec fn wins(start: Game, plan: [Text]) -> Bool {
  following(start, plan) is some(end) and end.outcome == :won
}

// The fewest listed words that win from here, if it can be done in `limit` words. If a word has
// been begun, the plan starts with one that completes it.
pub fn solve(start: Game, limit: Int = longest_plan) -> List<Text>? {
  claim if result is some(plan) { 1 <= plan.size <= limit and wins(start, plan) }

  var games: List<Game> = [start]
  var seen = Set<(Cell, List<Size>)>()
  for depth in 0..limit {
    invariant every game in games { is_reached(start, game, depth) }

    var next_games = List<Game>()
    for game in games {
      invariant every later in next_games { is_reached(start, later, depth + 1) }

      for word in game.beach.words {
        invariant every later in next_games { is_reached(start, later, depth + 1) }

        next = game.completing(word) else continue
        proof one_word_further(start, game, depth, word)
        if next.outcome == :won { return next.turns[start.turns.size..].map(turn => turn.word) }

        // Between words, all that matters is where he stands and what he remembers.
        position = (next.fox, next.record.map(memory => memory.tricks))
        if next.outcome == :lost or seen.has(position) { continue }
        seen.add(position)
        next_games.push(next)
      }
    }

    games = next_games
  }

  none
}

// The words that a game has played since the start are at most this many, and lead to it.
spec fn is_reached(start: Game, game: Game, words: Int) -> Bool {
  start.turns.size <= game.turns.size <= start.turns.size + words
    and following(start, game.turns[start.turns.size..].map(turn => turn.word)) is some(end)
    and identical(end, game)
}

proof fn one_word_further(start: Game, game: Game, words: Int, word: Str) {
  require is_reached(start, game, words), game.beach.words.has(word)
  claim if game.completing(word) is some(next) and next.outcome != :lost {
    is_reached(start, next, words + 1)
  }
}
