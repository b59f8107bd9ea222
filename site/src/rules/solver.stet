// Finds the shortest way to win, for hints and for par. It plays by the game's own rules.
import ./game { Game }
import ./grid { Cell }

// No beach has a par above this, and each further word makes the search several times longer.
pub const longest_plan = 6

// The fewest listed words that win from here, if it can be done in `limit` words. If a word has
// been begun, the plan starts with one that completes it.
pub fn solve(start: Game, limit: Int = longest_plan) -> List<Text>? {
  var games: List<Game> = [start]
  var seen = Set<(Cell, List<Size>)>()
  for _ in 0..limit {
    var next_games = List<Game>()
    for game in games {
      for word in game.beach.words {
        next = game.completing(word) else continue
        if next.outcome == :won { return next.turns[start.turns.size..].map(turn => turn.word) }

        // Between words, all that matters is where he stands and what he remembers.
        position = (next.fox, next.record.map(memory => memory.tricks))
        if next.outcome == :lost or seen.has(position) { continue }
        seen.add(position)
        next_games.push(next)
      }
    }

    games = next_games
  }

  none
}
