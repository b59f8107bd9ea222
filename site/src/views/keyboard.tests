import random { Rng }
import test_tabs { BrowserTab, css, wait }
import ../helpers {
  double_tap_at, guess, middle_of, open_maker, open_phone, screen_key, steps, tap_at, tap_keys,
  turns, type_letters, typed, wait_for_hint,
}
import ../picture/layout { Point }
import ../rules/game { Game }
import ../rules/levels { levels }

with test_tabs

test "a word can be rehearsed and played by touch alone" {
  tab = open_phone(390, 780)
  tab.tap("Rehearse CARPET")
  expect tab.texts(css(".rehearsed .letters")) == ["CARPET"]
  expect tab.texts(css(".useful")) == ["W", "P", "C"]
  tap_keys(tab, "C A R")
  expect typed(tab) == "CAR" and guess(tab) == "CARP" and tab.texts(css(".useful")) == ["P"]
  tap_keys(tab, "P E T Enter")
  expect turns(tab) == ["CARPET"]
}

fn hold(tab: BrowserTab, key: Str, finger: Int) {
  tab.finger_down(screen_key(key), 15.0, 20.0, finger: finger)
}

test "two taps that overlap both count" {
  tab = open_phone(390, 800)
  tap_keys(tab, "C A")
  hold(tab, "R", 1)
  hold(tab, "P", 2)
  tab.finger_up(finger: 1)
  tab.finger_up(finger: 2)
  tap_keys(tab, "E T Enter")
  expect turns(tab) == ["CARPET"] and steps(tab) == "5"
}

test "a whole word counts when each key is pressed before the last is lifted" {
  tab = open_phone(390, 800)
  hold(tab, "C", 1)
  for i, key in ["A", "R", "P", "E", "T", "Enter"] {
    hold(tab, key, 2 - i % 2)
    tab.finger_up(finger: 1 + i % 2)
  }

  tab.finger_up(finger: 1)
  expect turns(tab) == ["CARPET"] and typed(tab) == "" and steps(tab) == "5"
}

test "keys count in the order that they were pressed, and are kept so" {
  tab = open_phone(390, 800)
  tap_keys(tab, "C")
  hold(tab, "A", 1)
  hold(tab, "R", 2)
  tab.finger_up(finger: 2)
  tab.finger_up(finger: 1)
  expect typed(tab) == "CAR" and guess(tab) == "CARP" and steps(tab) == "6"
  tab.reload()
  expect typed(tab) == "CAR" and guess(tab) == "CARP" and steps(tab) == "6"
  expect turns(tab).is_empty()
}

test "a swipe from a key types nothing, and a double tap types twice" {
  tab = open_phone(390, 800)
  hold(tab, "C", 1)
  tab.finger_move(screen_key("C"), 15.0, -100.0)
  tab.finger_up()
  expect typed(tab) == "" and steps(tab) == "3"
  tap_keys(tab, "P U F")
  wait(100ms)
  tap_keys(tab, "F")
  expect typed(tab) == "PUFF" and steps(tab) == "7"
}

// A tap may roll a little, or last a long time. The other two type nothing.
type Gesture = tap | rolling_tap | long_tap | swipe | swipe_and_return

// Where a finger lands. A hand that's holding the phone can touch the beach too.
table Spot | key: Str? {
  e        | "E"
  r        | "R"
  z        | "Z"
  enter    | "Enter"
  beach    | none
}

data Touch { finger: Int, spot: Spot, gesture: Gesture }

fn Touch.target(self) -> Text {
  if @spot.key is some(key) { screen_key(key) } else { css("#scene") }
}

fn Touch.finish(self, tab: BrowserTab) {
  match @gesture {
    :tap => {}
    :rolling_tap => tab.finger_move(@target(), 20.0, 14.0, finger: @finger)
    :long_tap => wait(1s)
    :swipe | :swipe_and_return => tab.finger_move(@target(), 15.0, -20.0, finger: @finger)
  }

  if @gesture == :swipe_and_return { tab.finger_move(@target(), 15.0, 20.0, finger: @finger) }
  tab.finger_up(finger: @finger)
}

fn any_touch(edit rng: Rng) -> Touch {
  Touch {
    finger: rng.between(1, 3),
    spot: Spot.all[rng.below(Spot.all.size)],
    gesture: Gesture.all[rng.below(Gesture.all.size)],
  }
}

// The touches are drawn here, since a tab for each generated list would take ten minutes.
test "however fingers overlap, each tap on a key counts once, in order" {
  set_time_limit(300s)
  var rng = random.new(each(1, 2, 3))
  tab = open_phone(390, 800)
  for _ in 0..8 {
    var touches = List<Touch>()
    for _ in 0..6 { touches.push(any_touch(edit rng)) }
    expect_taps_to_count(tab, touches)
    tab.click("Start over")
  }
}

// A finger stays down until it's needed again, so the touches overlap and lift in any order.
fn expect_taps_to_count(tab: BrowserTab, touches: [Touch]) {
  type_letters(tab, "WHISK")
  var held = List<Touch>()
  for touch in touches {
    if held.find_where(other => other.finger == touch.finger) is some(i) {
      held.remove(i).finish(tab)
    }

    tab.finger_down(touch.target(), 15.0, 20.0, finger: touch.finger)
    held.push(touch)
  }

  for touch in held.sorted_by(touch => touch.finger) { touch.finish(tab) }

  var game = Game(levels[0].beach)
  for letter in "WHISK".bytes { game.type_letter(letter) }
  for touch in touches.filter(touch => touch.gesture is :tap | :rolling_tap | :long_tap) {
    key = touch.spot.key else continue
    if key == "Enter" { game.finish_word() } else { game.type_letter(key[0]) }
  }

  expect typed(tab) == game.typed
  expect turns(tab).map(turn => Text(turn.cut(' ').0)) == game.turns.map(turn => turn.word)
}

test "an interrupted touch types nothing, and holds up no other" {
  tab = open_phone(390, 800)
  hold(tab, "Z", 1)
  hold(tab, "C", 2)
  tab.finger_up(finger: 2)
  tab.cancel_touch()
  tap_keys(tab, "A")
  expect typed(tab) == "CA"
}

test "a second finger counts in the gap beside a key, as a first one does" {
  tab = open_phone(390, 800)
  hold(tab, "C", 2)
  key = tab.bounding_box(screen_key("A"))
  tap_at(tab, Point { x: key.x + key.width + 1.0, y: key.y + key.height + 1.0 })
  tab.finger_up(finger: 2)
  expect typed(tab) == "CA"
}

test "a mouse and a keyboard can press the keys too" {
  tab = open_phone(390, 800)
  tap_keys(tab, "P")
  tab.click(screen_key("U"))
  tab.double_click(screen_key("F"))
  tab.press_in(screen_key("I"), "enter")
  tab.press_in(screen_key("N"), "space")
  tab.click(screen_key("Enter"))
  expect turns(tab) == ["PUFFIN"]
}

test "a double tap on a button that gives way to the keys types nothing" {
  tab = open_phone(390, 800)
  open_maker(tab)
  wait(1s)
  spot = middle_of(tab, "Try it").moved(-60.0, -10.0)
  double_tap_at(tab, spot)
  expect typed(tab) == ""
  wait(1s)
  tap_at(tab, spot)
  expect typed(tab) == "N"
}

test "a key counts at once after a tap just above it, even one that moves its button" {
  tab = open_phone(667, 375)
  (hint, key) = (tab.bounding_box("Hint"), tab.bounding_box(screen_key("W")))
  x = key.x + key.width / 2.0
  tap_at(tab, Point { x, y: hint.y + hint.height - 2.0 })
  wait_for_hint()
  expect tab.bounding_box("Hint").y != hint.y
  tap_at(tab, Point { x, y: key.y + 4.0 })
  expect typed(tab) == "W"
}
