// The presses of a touch screen's keys that haven't counted yet. A press may still turn out to be a
// swipe until its finger lifts, so those that began after it wait their turn.
import ./game { Letter }

// A finger that goes farther than this many pixels is swiping, as it is to Chromium.
const longest_roll = 15.0

pub type Key = letter(Letter) | enter

// A finger, and where it is on the screen. Its number is used again once it has lifted.
pub data Finger { number: Int, x: F64, y: F64 }

// A press has its finger, as that was when it landed, for as long as it's held. A click has none.
pub data Press { key: Key, finger: Finger? }

pub type Presses { waiting: List<Press> = [] }

pub fn Presses.new() -> Presses { Presses {} }

spec fn Presses.keys(self) -> List<Key> { @waiting.map(press => press.key) }

pub fn Presses.add(edit self, press: Press) {
  claim @keys() == old @keys() + [press.key]

  @waiting.push(press)
}

pub fn Presses.slide(edit self, finger: Finger) {
  has_swiped = @waiting.any(press => {
    press.finger is some(start)
      and start.number == finger.number
      and (finger.x - start.x).hypot(finger.y - start.y) > longest_roll
  })

  if has_swiped { @cancel(finger) }
}

pub fn Presses.cancel(edit self, finger: Finger) {
  @waiting.retain(press => press.finger?.number != finger.number)
}

pub fn Presses.lift(edit self, finger: Finger) {
  claim @keys() == old @keys()

  if @waiting.find_where(press => press.finger?.number == finger.number) is some(i) {
    @waiting[i].finger = none
  }
}

// Takes the key that's next to count, unless it's still held.
pub fn Presses.take_next(edit self) -> Key? {
  claim (result is not none) == ((old @waiting).first() is some(first) and first.finger is none)
  claim old @keys() == if result is some(key) { [key] + @keys() } else { @keys() }

  if (try @waiting.first()).finger is not none { return none }
  @waiting.remove(0).key
}
