import icons { Icon }
import ./rules/game { Letter }
import ./session
import ./sound
import ./views/beaches { Beaches }
import ./views/ending { Ending }
import ./views/keyboard { Keyboard }
import ./views/mind { Mind, Turns }
import ./views/spelling { Spelling }
import ./views/stage { Stage }
import ./views/words { Words }

view Page() {
  var is_choosing = false

  // A click leaves the focus where it is. Otherwise the Enter that's meant to finish a word would
  // press the last button that was clicked.
  <main
    id="game"
    class="game light"
    tabindex="-1"
    on.keydown={press(event)}
    on.mousedown.prevent={}
  >
    <header>
      <h1>"The Broken Wing Trick"</h1>
      <button
        class="beach"
        aria-label="Beaches"
        aria-description={session.level.name}
        on.click={@is_choosing = true}
      >
        <Icon name={icons.map}/>
        <span>{session.level.name}</span>
      </button>
      <button
        class="ghost icon"
        aria-label="Mute"
        aria-pressed={sound.is_muted}
        on.click={sound.toggle()}
      >
        <Icon name={if sound.is_muted { icons.volume_x } else { icons.volume_2 }}/>
      </button>
    </header>
    <div class="stage">
      <Stage/>
      <Spelling/>
    </div>
    <Turns/>
    <div class="side">
      <Mind/>
      <p class="tip" class.hint={session.hint is not none} aria-live="polite">
        {session.hint?.advice() else session.level.tip}
      </p>
      if session.is_ending_shown { <Ending on.browse={@is_choosing = true}/> } else { <Words/> }
      <div class="actions">
        <button disabled={session.game.outcome != :playing} on.click={session.ask_for_hint()}>
          <Icon name={icons.lightbulb}/>
          if session.ask_for_hint.running { "Thinking…" } else { "Hint" }
        </button>
        <button on.click={session.start_over()}><Icon name={icons.rotate_ccw}/>"Start over"</button>
      </div>
    </div>
    <Keyboard/>
    if @is_choosing { <Beaches on.close={@is_choosing = false}/> }
  </main>
}

fn press(event: KeyEvent) {
  if event.ctrl or event.meta or event.alt { return }
  if letter_of(event.key) is some(letter) {
    if session.game.outcome != :playing { return }
    Window.focus("game")

    // A letter can't be taken back, so a key that's held a little too long counts once.
    if not event.repeat { session.type_letter(letter) }
  } else if event.key is "Enter" | " " and event.target_is_self {
    session.finish_word()
  } else if event.key is "Backspace" | "Delete" {
    session.refuse_to_erase()
  } else {
    return
  }

  event.prevent_default()
}

fn letter_of(key: Str) -> Letter? {
  if key.size != 1 { return none }
  Letter.of(key.upper_ascii()[0])
}
