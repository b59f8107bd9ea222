// How the game ended, and what to do next.
import icons { Icon }
import widgets/toasts
import ../link
import ../rules/levels { next_after }
import ../session
import ./trial { BackToMaker }

pub view Ending(on.browse) {
  feats = session.feats

  <section class="ending">
    if feats.is_won and session.is_trial {
      <h2>"It works"</h2>
      <p>{session.words_and_par}</p>
      <TryAgain/>
    } else if feats.is_won {
      <h2>"{feats.chicks().with_noun("chick", "chicks")} hatched!"</h2>
      <ul>
        <Feat is_done={feats.is_won}>"Lead the fox into the dunes"</Feat>
        <Feat is_done={feats.is_flawless}>"Give him no free moves"</Feat>
        <Feat is_done={feats.is_within_par}>
          "Do it in {session.level.par.with_noun("word", "words")}, with no free move or hint"
        </Feat>
      </ul>
      if next_after(session.level) is some(next) {
        <button class="primary" autofocus on.click={session.move_on(next)}>"Next beach"</button>
      } else {
        <button class="primary" autofocus on.click={on.browse()}>"Choose a beach"</button>
      }
      <button on.click={await copy_result()}><Icon name={icons.share_2}/>"Copy result"</button>
    } else {
      <h2>"He found the nest"</h2>
      <p>
        if session.game.trail.last()?.reason == :free_move {
          "You stumbled over that word, and his free move took him all the way."
        } else {
          "Rehearse a word before you type it, to see how near the eggs it takes him."
        }
      </p>
      <TryAgain/>
    }
    if session.is_trial { <BackToMaker/> }
  </section>
}

view TryAgain() {
  <button class="primary" autofocus on.click={session.move_on(session.level)}>"Try again"</button>
}

view Feat(is_done: Bool, children: view()) {
  <li class.done={is_done}>
    <Icon name={if is_done { icons.bird } else { icons.egg }}/>
    <span class="sr-only">
      if is_done { "Done: " } else { "Missed: " }
    </span>
    children()
  </li>
}

// The result leaves out the words, so that it doesn't spoil the beach for a friend.
fn copy_result() {
  (level, chicks) = (session.level, session.feats.chicks())
  brood = "🐣".repeat(chicks) + "🥚".repeat(3 - chicks)

  // A name from a link that was written by hand could have a line break in it.
  name = level.name.lines().join(" ")
  var result = "The Broken Wing Trick: {name}\n{brood} {session.words_and_par}"
  if level.is_made { result.add("\n{link.to(level)}") }
  if await Clipboard.write(result) {
    toasts.show("Copied.", kind: :success)
  } else {
    toasts.show("This browser wouldn't copy it.", kind: :error)
  }
}
