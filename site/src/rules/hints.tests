import ./moves { with_letter }
import ./helpers { can_finish_in, can_win_in }
import ./levels { levels }

test "following the hints wins every beach in par" {
  level = levels[each(0..levels.size)]
  var game = Game(level.beach)
  for remaining in reverse 1..=level.par {
    :try_word(word, words_to_go) = hint(game) else panic("there's no word to try")
    expect words_to_go == remaining
    game = game.after(word)
  }

  expect game.outcome == :won
}

test "a spoiled word is worth giving up only if the beach can still be won" {
  var game = Game(levels[0].beach).after("WHISKER")
  game.type_letter('Z')
  expect hint(game) == :give_up_word
  for _ in 0..4 { game.type_letter('Z') }
  expect hint(game) == :start_over
}

test "a hint stays for each letter of its word, and for no other letter" {
  var game = Game(levels[each(0..6)].beach)
  answer = Answer(game)
  :try_word(word, _) = answer.hint else panic("there's no word to try")
  for next in word.bytes {
    for letter in "ABCDEFGHIJKLMNOPQRSTUVWXYZ".bytes {
      expect answer.hint_for(with_letter(game, letter))
        == if letter == next { answer.hint } else { none }
    }

    game.type_letter(next)
  }
}

fn typing(take game: Game, letters: Str) -> Game {
  var typed = game
  for letter in letters.bytes { typed.type_letter(letter) }
  typed
}

// After CARAT CARAT, The Old Fox takes seven more words, and CARAT can be the first.
test "a listed word that leads to a win isn't to be given up" {
  set_time_limit(120s)
  game = typing(Game(levels[11].beach).after("CARAT").after("CARAT"), "CARAT")
  expect hint(game) == :try_word("CARAT", 7)
}

// A short limit puts many games at its edge, and lets every list of words be tried.
test "a hint never throws away a word or a game that could be won as soon without that" {
  set_time_limit(120s)
  (beach, limit) = (levels[each(0..6)].beach, each(1, 2))
  for played in [""] + beach.words {
    for word in beach.words {
      for letters in 0..=word.size {
        game = typing(Game(beach).after(played), word.first_bytes(letters))
        if game.outcome != :playing { continue }
        match hint(game, limit: limit) {
          :try_word(_, words_to_go) =>
            expect can_finish_in(game, words_to_go) and not can_finish_in(game, words_to_go - 1)
          :give_up_word => expect not can_finish_in(game, limit + 1)
          :start_over =>
            expect not can_finish_in(game, limit) and not can_win_in(game.after(""), limit)
        }
      }
    }
  }
}

test "a hint to start over speaks only for the listed words, since a stumble may still win" {
  game = Game(levels[4].beach).after("TURNIP")
  expect game.after("SPARK").after("SPARE").after("TURBAN").outcome == :won
  expect hint(game).advice()
    == "No 6 words from your list can lead him off from here. Try starting over."
}
