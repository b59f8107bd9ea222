// Notices when the second half of a double tap or click lands on what the first half uncovered.
// Stet drops such a click on a button, but not the touches and presses that lead up to one.
import browser

const longest_gap = 500ms

// The halves of a double tap are within this many pixels of each other.
const longest_slip = 24.0

// A press, and what was under it as it began.
data Tap { x: F64, y: F64, control: Element? }

var latest: Tap? = none

// The last tap that wasn't stray, for as long as another could be its second half.
var first_half: Tap? = none

// Whether the latest press was aimed at something that's no longer there.
pub var is_stray = false

task watch {
  window.on_pointerdown(event => press(event.client_x, event.client_y), capture: true)
  window.on_pointerup(_ => if not @is_stray { expect_second_half() }, capture: true)
  await until false
}

fn press(x: F64, y: F64) {
  @latest = Tap { x, y, control: control_at(x, y) }
  @is_stray = @first_half is some(first)
    and (x - first.x).hypot(y - first.y) <= longest_slip
    and control_at(first.x, first.y) != first.control
}

action expect_second_half() {
  restart if running

  @first_half = @latest
  await sleep(longest_gap)
  @first_half = none
}

// Keys move as they're pressed, so they count as one control.
fn control_at(x: F64, y: F64) -> Element? {
  element = try document.element_from_point(x, y)
  element.closest(".keyboard") else element.closest("button") else element
}
