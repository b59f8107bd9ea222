import ./helpers { can_finish_in, can_win_in }
import ./levels { levels }

test "the plan for each beach wins it, in exactly par" {
  set_time_limit(120s)
  level = levels[each(0..levels.size)]
  var game = Game(level.beach)
  plan = solve(game) else panic("{level.name} can't be won")
  for word in plan { game = game.after(word) }
  expect game.outcome == :won and game.stumbles() == 0
  expect plan.size == level.par
}

test "no beach can be won in fewer listed words than par" {
  set_time_limit(120s)
  level = levels[each(0..levels.size)]
  expect not can_win_in(Game(level.beach), level.par - 1)
}

// A player may ask for a hint at any point: after a poor word, after a stumble, or within a word.
data Detour { word: u8, letters: u8? }
type Detours = List<Detour> where it.size <= 3

test "from any point in a game, no shorter plan is missed" (
  beach: u8,
  detours: Detours,
  begun: Detour,
) {
  set_time_limit(120s)
  var game = Game(levels[beach % 6].beach)
  words = copy game.beach.words
  for detour in detours {
    game = game.after(words[detour.word % words.size].first_bytes(detour.letters else 255))
  }

  for letter in words[begun.word % words.size].first_bytes(begun.letters else 0).bytes {
    game.type_letter(letter)
  }

  if game.outcome != :playing { return }
  fewest = [1, 2, 3].first_where(count => can_finish_in(game, count))
  expect solve(game, limit: 3)?.size == fewest
}

test "a plan completes the word that has been begun" {
  var game = Game(levels[0].beach)
  game.type_letter('W')
  expect solve(game)?.first() == "WHISKER"
  game.type_letter('Z')
  expect solve(game) is none
}

test "there's no plan within too tight a limit, or once the game is over" {
  game = Game(levels[0].beach)
  expect solve(game, limit: 2) is none
  expect solve(game.after("CARPET").after("PUFFIN").after("WHISKER")) is none
}

fn count_wins(game: Game, words: Int) -> Int {
  if game.outcome != :playing or words == 0 {
    return if game.outcome == :won { 1 } else { 0 }
  }

  game.beach.words.sum(word => count_wins(game.after(word), words - 1))
}

test "the last two beaches have just one solution in par, as their tips say" {
  set_time_limit(120s)
  level = levels[each(10, 11)]
  expect count_wins(Game(level.beach), level.par) == 1
}
