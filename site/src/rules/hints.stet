// Advice for a player who's stuck.
import ./game { Game, with_enter }
import ./solver { wins }

pub type Hint = try_word(word: Text, words_to_go: Int) | give_up_word | start_over

pub fn hint(game: Game) -> Hint {
  // A player who takes the advice can go on to win.
  claim if result is :try_word(word, words_to_go) {
    any plan: List<Text> {
      plan.first() == word and plan.size == words_to_go and wins(game, plan)
    }
  }

  claim if result == :give_up_word {
    not game.typed.is_empty() and (any plan: List<Text> { wins(with_enter(game), plan) })
  }

  if solver.solve(game) is some(plan) { return :try_word(plan[0], plan.size) }

  // If no word on the list will do, a stumble may still leave a way out.
  if not game.typed.is_empty() and solver.solve(game.after("")) is not none { return :give_up_word }
  :start_over
}

pub fn Hint.advice(self) -> Text {
  match self {
    :try_word(word, 1) => "{word} will finish the job."
    :try_word(word, words_to_go) => "Try {word}. You're {words_to_go} words from safety."
    :give_up_word => "Give this word up with Enter. There's still a way after that."
    :start_over => "No {solver.longest_plan} words can lead him off from here. Try starting over."
  }
}
