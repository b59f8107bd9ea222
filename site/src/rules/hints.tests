import ./levels { levels }

test "following the hints wins every beach in par" {
  level = levels[each(0..levels.size)]
  var game = Game(level.beach)
  for remaining in reverse 1..=level.par {
    :try_word(word, words_to_go) = hint(game) else panic("there's no word to try")
    expect words_to_go == remaining
    game = game.after(word)
  }

  expect game.outcome == :won
}

test "a spoiled word is worth giving up only if the beach can still be won" {
  var game = Game(levels[0].beach).after("WHISKER")
  game.type_letter('Z')
  expect hint(game) == :give_up_word
  for _ in 0..4 { game.type_letter('Z') }
  expect hint(game) == :start_over
}
