// The fox's guess and where he stands, in words. A screen reader hears it after each letter.
import ../rules/game { Game }
import ../session

pub view Mind() {
  game = session.game

  <section
    class="mind"
    role="status"
    class.lured={game.guess() is not none or game.outcome == :won}
  >
    <p class="guess">
      <small>"The fox's guess "</small>
      if game.outcome == :won {
        <strong>"He gives up"</strong>
      } else if game.guess() is some(stone) {
        <strong>{game.record[stone].word}</strong>
      } else {
        <strong>"Your eggs"</strong>
      }
    </p>
    <p class="steps" class.close={game.steps_from_nest() <= 2}>
      <strong>"{game.steps_from_nest()} "</strong>
      <small>
        if game.steps_from_nest() == 1 { "step from the nest" } else { "steps from the nest" }
      </small>
    </p>
  </section>
}

// The words that have been played so far.
pub view Turns() {
  <div class="turns">
    <p class="count">{session.words_and_par}</p>
    <ol aria-label="Words played">
      for i, turn in session.game.turns key i {
        <li class.stumble={turn.verdict != :listed}>
          {turn.word}
          if turn.verdict != :listed { <small>" {turn.verdict.name}: free move"</small> }
        </li>
      }
    </ol>
  </div>
}
