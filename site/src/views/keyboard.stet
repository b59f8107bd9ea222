// The keys for a touch screen. A phone's own keyboard would cover the beach, and offer to correct
// letters that can't be taken back.
import browser
import ../rules/game { Letter }
import ../rules/presses { Finger, Press, Presses }
import ../session

// A browser sends no click while two fingers are down, so the keys follow each finger. They do it
// by touch events, since one finger's swipe cancels every finger's pointer events.
pub view Keyboard() {
  var presses = Presses()

  fn begin(press: Press) {
    @presses.add(press)
    type_next_keys()
  }

  fn slide(fingers: [Finger]) {
    for finger in fingers { @presses.slide(finger) }
    type_next_keys()
  }

  fn lift(fingers: [Finger]) {
    for finger in fingers {
      @presses.slide(finger)
      @presses.lift(finger)
    }

    type_next_keys()
  }

  fn cancel(fingers: [Finger]) {
    for finger in fingers { @presses.cancel(finger) }
    type_next_keys()
  }

  fn type_next_keys() {
    while @presses.take_next() is some(key) {
      match key {
        :letter(letter) => session.type_letter(letter)
        :enter => session.finish_word()
      }
    }
  }

  <div
    class="keyboard"
    data-double-tap="keys"
    role="group"
    aria-label="Keyboard"
    class.idle={session.is_ending_shown}
    on.touchmove={slide(fingers_of(event.handle))}
    on.touchend={lift(fingers_of(event.handle))}
    on.touchcancel={cancel(fingers_of(event.handle))}
  >
    <div><Keys letters="QWERTYUIOP" on.press={begin(value)}/></div>
    <div><Keys letters="ASDFGHJKL" on.press={begin(value)}/></div>
    <div>
      <Keys letters="ZXCVBNM" on.press={begin(value)}/>
      <KeyButton
        class="enter"
        class.ready={session.game.verdict() == :listed}
        on.press={begin(Press { key: :enter, finger: value })}
      >
        "Enter"
      </KeyButton>
    </div>
  </div>
}

view Keys(letters: Str, on.press: Press) {
  game = session.game

  for byte in letters.bytes {
    letter = Letter.of(byte) else panic("the keys are capitals")
    continues_a_word = game.beach.words.any(word => word.starts_with("{game.typed}{Char(byte)}"))
    <KeyButton
      class.useful={continues_a_word}
      on.press={on.press(Press { key: :letter(letter), finger: value })}
    >
      "{Char(byte)}"
    </KeyButton>
  }
}

view KeyButton(on.press: Finger?, children: view(), ...button) {
  <button
    class="plain"
    on.touchstart={for finger in fingers_of(event.handle) { on.press(finger) }}
    on.touchend={prevent_click(touch_event(event.handle))}
    on.click={on.press(none)}
    ...
  >
    children()
  </button>
}

fn touch_event(handle: EventHandle) -> TouchEvent {
  browser.event_of(handle)?.as<TouchEvent>() else panic("it isn't a touch event")
}

// A tap that went on to be a click would count twice. One that can't be stopped is part of a
// scroll, and makes no click.
fn prevent_click(event: TouchEvent) {
  if event.cancelable { event.prevent_default() }
}

// The fingers that a touch event is about. When several act at once, each one's element gets an
// event that lists them all.
fn fingers_of(handle: EventHandle) -> List<Finger> {
  event = touch_event(handle)
  event.changed_touches.filter(touch => touch.target == event.target).map(touch => finger_of(touch))
}

// A page that's zoomed in slides along with a swipe, so this measures from what's in sight.
fn finger_of(touch: Touch) -> Finger {
  sight = window.visual_viewport else panic("the page is open")
  Finger {
    number: touch.identifier,
    x: (touch.client_x - sight.offset_left) * sight.scale,
    y: (touch.client_y - sight.offset_top) * sight.scale,
  }
}
