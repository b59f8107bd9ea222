// The player's words. Each is colored by what its letters would make the fox think.
import ../rules/fox
import ../rules/game { Game }
import ../session

pub view Words() {
  <section class="words">
    <h2>
      "Your words "
      <small class="for-mouse">"Point at one to rehearse it"</small>
      <small class="for-touch">"Tap one to rehearse it"</small>
    </h2>
    <ul>
      for word in session.game.beach.words { <li><Word word={word}/></li> }
    </ul>
  </section>
}

view Word(word: Str) {
  game = session.game
  guesses = fox.guesses(game.record, word)

  <button
    class="plain word"
    class.rehearsed={session.rehearsed_word == word}
    class.ruled-out={not word.starts_with(game.typed)}
    aria-label="Rehearse {word}"
    aria-description={route(game, guesses)}
    on.pointermove={session.rehearse(word)}
    on.focus={session.rehearse(word)}
    on.click={session.rehearse(word)}
    on.pointerleave={session.rehearse(none)}
    on.blur={session.rehearse(none)}
  >
    <span class="letters">
      for i, guess in guesses key i {
        <span class.lured={guess is not none}>{word[i..i + 1]}</span>
      }
    </span>
    <span class="route">{route(game, guesses)}</span>
  </button>
}

// What he would run toward in turn, as in "CARP › eggs".
fn route(game: Game, guesses: [Int?]) -> Text {
  var goals = List<Text>()
  for i, guess in guesses {
    if i > 0 and guess == guesses[i - 1] { continue }
    goals.push(if guess is some(stone) { game.record[stone].word } else { "eggs" })
  }

  goals.join(" › ")
}
