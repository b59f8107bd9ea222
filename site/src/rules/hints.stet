// Advice for a player who's stuck.
import ./game { Game }
import ./moves { with_enter }
import ./solver { following, longest_plan, solve, wins }

pub type Hint = try_word(word: Text, words_to_go: Int) | give_up_word | start_over

// A player who takes the advice can go on to win, and is only told to start over if the solver
// finds no way on.
spec fn is_sound(hint: Hint, game: Game, limit: Int) -> Bool {
  match hint {
    :try_word(word, words_to_go) => any plan: List<Text> {
      plan.first() == word and plan.size == words_to_go and wins(game, plan)
    }
    :give_up_word =>
      not game.typed.is_empty() and (any plan: List<Text> { wins(with_enter(game), plan) })
    :start_over => solve(game, limit: limit) is none
      and (game.typed.is_empty() or solve(with_enter(game), limit: limit) is none)
  }
}

// A hint, with the game that it was worked out for. The hint is private, so the page can only get
// it by saying which game it's to be shown beside.
pub type Answer { asked_of: Game, hint: Hint }
  claim is_sound(@hint, @asked_of, longest_plan)

pub fn Answer.new(game: Game) -> Answer {
  claim identical(result.asked_of, game)

  Answer { asked_of: game, hint: hint(game) }
}

// The hint, if it still holds now that the game has come to this.
pub fn Answer.hint_for(self, game: Game) -> Hint? {
  claim if result is some(shown) { is_sound(shown, game, longest_plan) }
  claim if identical(game, @asked_of) { result == @hint }

  if game == @asked_of { return @hint }

  // Letters of the hinted word change nothing, since it still ends just as it would have.
  :try_word(word, _) = @hint else return none
  if try game.completing(word) != try @asked_of.completing(word) { return none }
  prove every plan: List<Text> {
    if plan.first() == word { identical(following(game, plan), following(@asked_of, plan)) }
  } by {
    paths_that_meet_stay_together(game, @asked_of, word, plan)
  }

  @hint
}

proof fn paths_that_meet_stay_together(one: Game, other: Game, word: Str, plan: [Text]) {
  require one.completing(word) is not none, identical(other.completing(word), one.completing(word))
  claim if plan.first() == word { identical(following(one, plan), following(other, plan)) }

  if plan.size > 1 {
    paths_that_meet_stay_together(one, other, word, plan[..plan.size - 1])
  }
}

fn hint(game: Game, limit: Int = longest_plan) -> Hint {
  claim is_sound(result, game, limit)

  if solve(game, limit: limit) is some(plan) { return :try_word(plan[0], plan.size) }

  // If no word on the list will do, a stumble may still leave a way out.
  if game.typed.is_empty() or solve(game.after(""), limit: limit) is none { return :start_over }

  // That way takes one word more, counting the stumble, and so may a way without it.
  if solve(game, limit: limit + 1) is some(plan) { return :try_word(plan[0], plan.size) }
  :give_up_word
}

pub fn Hint.advice(self) -> Text {
  match self {
    :try_word(word, 1) => "{word} will finish the job."
    :try_word(word, words_to_go) => "Try {word}. You're {words_to_go} words from safety."
    :give_up_word => "Give this word up with Enter. There's still a way after that."
    :start_over =>
      "No {longest_plan} words from your list can lead him off from here. Try starting over."
  }
}
