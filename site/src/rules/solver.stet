// Finds the shortest way to win, for hints and for par. It plays by the game's own rules.
import ./game { Game }
import ./grid { Cell }
import ./moves { are_alike, can_enter, entering }

// No beach has a par above this, and each further word makes the search several times longer.
pub const longest_plan = 6

// The game after the player has typed each of these words and Enter. It's none if one of them isn't
// listed, doesn't begin with the letters so far, or comes after the game is over.
pub spec fn following(start: Game, plan: [Text]) -> Game? {
  word = plan.last() else return start
  before = try following(start, plan[..plan.size - 1])
  if not before.beach.words.has(word) { return none }
  if before.outcome != :playing or not word.starts_with(before.typed) { return none }
  entering(before, word[before.typed.size..])
}

pub spec fn wins(start: Game, plan: [Text]) -> Bool {
  following(start, plan) is some(end) and end.outcome == :won
}

// None of the plan's moves runs out of memory.
spec fn can_follow(start: Game, plan: [Text]) -> Bool {
  word = plan.last() else return true
  earlier = plan[..plan.size - 1]
  before = following(start, earlier) else return true
  can_follow(start, earlier)
    and (if word.starts_with(before.typed) { can_enter(before, word.bytes[before.typed.size..]) })
}

pub spec fn wins_take_more_than(start: Game, words: Int) -> Bool {
  every plan: List<Text> {
    if 1 <= plan.size <= words and can_follow(start, plan) { not wins(start, plan) }
  }
}

// That many listed words win, and no fewer do.
pub spec fn is_par(start: Game, par: Int) -> Bool {
  1 <= par <= longest_plan
    and (any plan: List<Text> { plan.size == par and wins(start, plan) })
    and wins_take_more_than(start, par - 1)
}

// The fewest listed words that win from here, if it can be done in `limit` words. If a word has
// been begun, the plan starts with one that completes it.
pub fn solve(start: Game, limit: Int = longest_plan) -> List<Text>? {
  claim if result is some(plan) { 1 <= plan.size <= limit and wins(start, plan) }

  // No shorter plan is missed.
  claim wins_take_more_than(start, if result is some(plan) { plan.size - 1 } else { limit })

  var games: List<Game> = [start]
  for depth in 0..limit {
    invariant every game in games { is_reached(start, game, depth) }
    invariant every game in games { game.outcome == start.outcome and game.beach == start.beach }
    invariant wins_take_more_than(start, depth), has_every_ending(start, depth, games)

    var next_games = List<Game>()
    var seen = Set<(Cell, List<Size>)>()
    for done, game in games {
      invariant every later in next_games { is_reached(start, later, depth + 1) }
      invariant every later in next_games { is_between_words(later, start) }
      invariant every position in seen {
        any later in next_games { position_of(later) == position }
      }

      invariant every i in 0..done { is_followed_up(games[i], games[i].beach.words, next_games) }

      for tried, word in game.beach.words {
        invariant every later in next_games { is_reached(start, later, depth + 1) }
        invariant every later in next_games { is_between_words(later, start) }
        invariant every position in seen {
          any later in next_games { position_of(later) == position }
        }

        invariant every i in 0..done { is_followed_up(games[i], games[i].beach.words, next_games) }
        invariant is_followed_up(game, game.beach.words[..tried], next_games)

        next = game.completing(word) else continue
        proof one_word_further(start, game, depth, word)
        if next.outcome == :won { return next.turns[start.turns.size..].map(turn => turn.word) }

        // Between words, all that matters is where he stands and what he remembers.
        position = (next.fox, next.record.map(memory => memory.tricks))
        prove every later in next_games {
          if next.outcome != :lost and position_of(later) == position { are_alike(next, later) }
        } by {
          position_settles_the_rest(start, next, later)
        }

        if next.outcome == :lost or seen.has(position) { continue }
        seen.add(position)
        next_games.push(next)
      }
    }

    proof every_ending_one_word_further(start, depth, games, next_games)
    games = next_games
  }

  none
}

// The words that a game has played since the start are at most this many, and lead to it.
spec fn is_reached(start: Game, game: Game, words: Int) -> Bool {
  start.turns.size <= game.turns.size <= start.turns.size + words
    and following(start, game.turns[start.turns.size..].map(turn => turn.word)) is some(end)
    and identical(end, game)
}

proof fn one_word_further(start: Game, game: Game, words: Int, word: Str) {
  require is_reached(start, game, words), game.beach.words.has(word)
  claim if game.completing(word) is some(next) and next.outcome != :lost {
    is_reached(start, next, words + 1)
  }
}

spec fn position_of(game: Game) -> (Cell, [Size]) {
  (game.fox, game.record.map(memory => memory.tricks))
}

spec fn is_between_words(game: Game, start: Game) -> Bool {
  game.outcome == :playing
    and start.outcome == :playing
    and game.typed.is_empty()
    and game.beach == start.beach
}

proof fn position_settles_the_rest(start: Game, one: Game, other: Game) {
  require is_between_words(one, start), is_between_words(other, start)
  require position_of(one) == position_of(other)
  claim are_alike(one, other)
}

// The search can leave a game out if it's lost, or if it has another that's alike.
spec fn is_covered(game: Game, games: [Game]) -> Bool {
  game.outcome == :lost or (any other in games { are_alike(game, other) })
}

spec fn has_every_ending(start: Game, words: Int, games: [Game]) -> Bool {
  every plan: List<Text> {
    if plan.size == words and can_follow(start, plan) and following(start, plan) is some(end) {
      is_covered(end, games)
    }
  }
}

spec fn is_followed_up(game: Game, words: [Text], next_games: [Game]) -> Bool {
  every word in words {
    if game.outcome == :playing and word.starts_with(game.typed) {
      keys = word.bytes[game.typed.size..]
      can_enter(game, keys) and is_covered(entering(game, keys), next_games)
    }
  }
}

proof fn every_ending_one_word_further(start: Game, words: Int, games: [Game], next_games: [Game]) {
  require words >= 0, has_every_ending(start, words, games)
  require every game in games { is_followed_up(game, game.beach.words, next_games) }
  claim has_every_ending(start, words + 1, next_games)

  prove every plan: List<Text> {
    if plan.size == words + 1 and can_follow(start, plan) and following(start, plan) is some(end) {
      is_covered(end, next_games)
    }
  } by {
    if following(start, plan[..words]) is some(before) {
      prove is_covered(before, games)
      if games.first_where(other => are_alike(before, other)) is some(twin) {
        moves.games_that_are_alike_stay_so(before, twin, plan[words].bytes[before.typed.size..])
      }
    }
  }
}
