import icons { Icon }
import widgets/dialog
import ./current
import ./double_tap { DoubleTapGuard }
import ./kept
import ./link
import ./my_beaches
import ./results
import ./rules/game { Letter }
import ./session
import ./sound
import ./views/beaches { Beaches }
import ./views/copy_link { NotSaved }
import ./views/ending { Ending }
import ./views/help { Help }
import ./views/keyboard { Keyboard }
import ./views/maker { Maker }
import ./views/mind { Mind, Turns }
import ./views/notices { Notices }
import ./views/offer { Offer }
import ./views/spelling { Spelling }
import ./views/stage { Stage }
import ./views/trial { BackToMaker }
import ./views/words { Words }

// Letters can't be taken back. Only Start over or the choice of a beach can drop a game that's
// still being played, and no key, timer or other control can. A link's Play is such a choice,
// and opening the link isn't.
claim never uses current.begin except [StartOver, beaches.Choice, offer.Play, current.move_on]

// A trial only sets the game aside, and lasts until Back to the maker or a link's Play.
claim never uses current.begin_trial except [trial.TryIt]
claim never uses current.end_trial except [BackToMaker, offer.Play]

// Whatever is done during a trial, it isn't kept and changes no best result.
claim before kept.save(_) { not current.is_trial }
claim before results.record(_, _) { not current.is_trial }

// Only the player's keys move the fox, so a hint or a rehearsal never does.
claim never uses current.type_letter except [press, Keyboard]
claim never uses current.finish_word except [press, Keyboard]

// Nothing that's kept, and so no other tab, can reach the game once the page is open.
claim never uses kept.load except [current.round]

// Only what the player does to a game changes what's kept, and opening a tab doesn't.
claim never uses kept.save except [
  press,
  Keyboard,
  session.ask_for_hint,
  StartOver,
  beaches.Choice,
  offer.Play,
  current.move_on,
]

// Only Save and a link's Play add to My beaches, and nothing leaves it until the player says yes.
claim never uses my_beaches.save except [maker.Saving, offer.Play]
claim before my_beaches.remove(_) { dialog.confirm returned true }

// Only the end of a word changes a best result, so making, removing or being sent a beach doesn't.
claim never uses results.record except [press, Keyboard]

type OpenDialog = beaches | help

var open_dialog: OpenDialog? = none

view Page() {
  // The maker takes the game's place, so none of the game's keys or buttons can be reached from it.
  if current.screen is :maker(draft) { <Maker opening={draft}/> } else { <Playing/> }
  if link.code is some(code) {
    <Offer code={code} key={code} on.play={@open_dialog = none}/>
  }
  if my_beaches.unsaved is some(level) {
    <NotSaved level={level} on.close={my_beaches.dismiss_unsaved()}/>
  }
  <dialog.ConfirmDialog/>
  <Notices/>
  <DoubleTapGuard/>
}

fn open_maker() {
  @open_dialog = none
  current.open_maker()
}

view Playing() {
  // A click leaves the focus where it is. Otherwise the Enter that's meant to finish a word would
  // press the last button that was clicked.
  <main
    id="game"
    class="game light"
    tabindex="-1"
    on.keydown={press(event)}
    on.mousedown.prevent={}
  >
    <Header/>
    <div class="stage" on.pointerdown={session.return_to_word()}>
      <Stage/>
      <Spelling/>
    </div>
    <Turns/>
    <Side/>
    <Keyboard/>
    if @open_dialog == :beaches {
      <Beaches on.close={@open_dialog = none} on.make={open_maker()}/>
    }
    if @open_dialog == :help { <Help on.close={@open_dialog = none}/> }
  </main>
}

view Header() {
  <header>
    if session.is_trial {
      <h1 class="trial">"Trial: {session.level.name}"</h1>
      <BackToMaker/>
    } else {
      <h1>"The Broken Wing Trick"</h1>
      <p class="tagline">"Start one word, finish another, and lure the fox into the dunes."</p>
      <button
        class="beach"
        aria-label="Beaches"
        aria-description={session.level.name}
        on.click={@open_dialog = :beaches}
      >
        <Icon name={icons.map}/>
        <span>{session.level.name}</span>
      </button>
    }
    <button
      class="ghost icon"
      aria-label="Mute"
      aria-pressed={sound.is_muted}
      on.click={sound.toggle()}
    >
      <Icon name={if sound.is_muted { icons.volume_x } else { icons.volume_2 }}/>
    </button>
    <button class="ghost icon" aria-label="How to play" on.click={@open_dialog = :help}>
      <Icon name={icons.circle_question_mark}/>
    </button>
  </header>
}

view Side() {
  <div class="side">
    <Mind/>
    if session.is_ending_shown {
      <Ending on.browse={@open_dialog = :beaches}/>
    } else {
      <p class="tip" class.hint={session.hint is not none} aria-live="polite">
        {session.hint?.advice() else session.level.tip}
      </p>
      <Words/>
    }
    <div class="actions">
      <button disabled={session.game.outcome != :playing} on.click={session.ask_for_hint()}>
        <Icon name={icons.lightbulb}/>
        if session.ask_for_hint.running { "Thinking…" } else { "Hint" }
      </button>
      <StartOver/>
    </div>
  </div>
}

view StartOver() {
  <button on.click={session.start_over()}><Icon name={icons.rotate_ccw}/>"Start over"</button>
}

fn press(event: KeyEvent) {
  if event.ctrl or event.meta or event.alt { return }
  if letter_of(event.key) is some(letter) {
    if session.game.outcome != :playing { return }
    Window.focus("game")

    // A letter can't be taken back, so a key that's held a little too long counts once.
    if not event.repeat { session.type_letter(letter) }
  } else if event.key is "Enter" | " " and event.target_is_self {
    // An Enter that's still held from pressing Hint mustn't end the word too.
    if not event.repeat { session.finish_word() }
  } else if event.key == "Escape" {
    session.return_to_word()
  } else if event.key is "Backspace" | "Delete" {
    session.refuse_to_erase()
  } else {
    return
  }

  event.prevent_default()
}

fn letter_of(key: Str) -> Letter? {
  if key.size != 1 { return none }
  Letter.of(key.upper_ascii()[0])
}
