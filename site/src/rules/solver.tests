import ./levels { levels }

test "the plan for each beach wins it, in exactly par" {
  set_time_limit(120s)
  level = levels[each(0..levels.size)]
  var game = Game(level.beach)
  plan = solve(game) else panic("{level.name} can't be won")
  for word in plan { game = game.after(word) }
  expect game.outcome == :won and game.stumbles() == 0
  expect plan.size == level.par
}

// This tries every sequence, and skips nothing.
fn can_win_in(game: Game, words: Int) -> Bool {
  if game.outcome != :playing or words == 0 { return game.outcome == :won }
  game.beach.words.any(word => can_win_in(game.after(word), words - 1))
}

test "no beach can be won in fewer listed words than par" {
  set_time_limit(120s)
  level = levels[each(0..levels.size)]
  expect not can_win_in(Game(level.beach), level.par - 1)
}

test "a plan completes the word that has been begun" {
  var game = Game(levels[0].beach)
  game.type_letter('W')
  expect solve(game)?.first() == "WHISKER"
  game.type_letter('Z')
  expect solve(game) is none
}

test "there's no plan within too tight a limit, or once the game is over" {
  game = Game(levels[0].beach)
  expect solve(game, limit: 2) is none
  expect solve(game.after("CARPET").after("PUFFIN").after("WHISKER")) is none
}

fn count_wins(game: Game, words: Int) -> Int {
  if game.outcome != :playing or words == 0 {
    return if game.outcome == :won { 1 } else { 0 }
  }

  game.beach.words.sum(word => count_wins(game.after(word), words - 1))
}

test "the last two beaches have just one solution in par, as their tips say" {
  set_time_limit(120s)
  level = levels[each(10, 11)]
  expect count_wins(Game(level.beach), level.par) == 1
}
