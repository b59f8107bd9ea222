// The word that's being typed, on tiles that float in the sea.
import ../rules/fox
import ../rules/game { Game }
import ../session

pub view Spelling() {
  game = session.game

  <div class="spelling">
    <p class="tiles" class.spoiled={game.verdict() == :unlisted}>
      for i, guess in fox.guesses(game.record, game.typed) key i {
        <span class.lured={guess is not none}>{game.typed[i..i + 1]}</span>
      }
    </p>
    <p class="prompt">{prompt(game, session.is_erasing_refused)}</p>
  </div>
}

fn prompt(game: Game, is_erasing_refused: Bool) -> Str {
  if game.outcome == :won { return "He's lost in the dunes. Your eggs are safe!" }
  if game.outcome == :lost { return "He's at the nest." }
  if is_erasing_refused { return "Letters can't be taken back." }
  if game.typed.is_empty() {
    has_stumbled = game.turns.last() is some(turn) and turn.verdict != :listed
    return if has_stumbled {
      "That gave him a free move. Try another word."
    } else {
      "Type one of your words."
    }
  }

  match game.verdict() {
    :listed => "Press Enter to finish."
    :unfinished => "Keep going."
    :unlisted => "That's not on your list. Enter gives it up."
  }
}
