// The ways into and out of a trial, in which the game's screen plays the maker's beach.
import icons { Icon }
import ../rules/draft { Draft }
import ../rules/ruling { Ruling }
import ../session

pub view TryIt(ruling: Ruling, draft: Draft) {
  <button
    disabled={ruling is not :playable(_)}
    on.click={if ruling is :playable(level) { session.begin_trial(level, draft) }}
  >
    "Try it"
  </button>
}

pub view BackToMaker() {
  <button on.click={session.end_trial()}>
    <Icon name={icons.arrow_left}/>
    "Back to the maker"
  </button>
}
