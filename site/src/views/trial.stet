// The ways into and out of a trial, in which the game's screen plays the maker's beach.
import icons { Icon }
import ../rules/draft { Draft }
import ../rules/ruling { Ruling }
import ../session

pub view TryIt(verdict: Ruling, draft: Draft) {
  <button
    disabled={verdict is not :playable(_)}
    on.click={if verdict is :playable(level) { session.begin_trial(level, draft) }}
  >
    "Try it"
  </button>
}

pub view BackToMaker() {
  <button on.click={session.end_trial()}>
    <Icon name={icons.arrow_left}/>
    "Back to the maker"
  </button>
}
