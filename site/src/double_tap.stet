// Drops the second half of a double tap or click, when the first has uncovered a key or something
// that changes the maker's layout. Stet does that only for a click on a button in the same place,
// and the keys and the maker's beach need no click.
import browser

const longest_gap = 500ms

// The halves of a double tap are within this many pixels of each other.
const longest_slip = 24.0

// The parts of the maker that can't change its layout. Any other part is taken to.
const harmless_parts = "header, input, .saving"

// A press, and how things stood as it began.
data Tap { x: F64, y: F64, control: Element?, is_in_maker: Bool, open_picker: Element? }

pub view DoubleTapGuard() {
  var latest: Tap? = none
  var is_dropping = false

  // The last tap that counted, for as long as another could be its second half.
  var first_half: Tap? = none

  task listen {
    window.on_pointerdown(event => press(event), capture: true)
    window.on_touchstart(event => if @is_dropping { event.stop_propagation() }, capture: true)
    window.on_pointerup(_ => if not @is_dropping { await_second_half() }, capture: true)

    // A click that a key makes has no count.
    window.on_click(
      event => if @is_dropping and event.detail > 0 { event.stop_propagation() },
      capture: true,
    )
    await until false
  }

  fn press(event: browser.PointerEvent) {
    target = event.target_element else return
    tap = Tap {
      x: event.client_x,
      y: event.client_y,
      control: control_at(event.client_x, event.client_y),
      is_in_maker: is_in(target, ".maker"),
      open_picker: document.query_selector(".picker [aria-expanded=true]"),
    }

    @latest = tap
    @is_dropping = @first_half is some(first) and is_stray(first, tap, target)
    if @is_dropping { event.stop_propagation() }
  }

  action await_second_half() {
    restart if running

    @first_half = @latest
    await sleep(longest_gap)
    @first_half = none
  }
}

fn is_stray(first: Tap, second: Tap, target: Element) -> Bool {
  now_there = control_at(first.x, first.y)
  has_given_way = now_there != first.control
  is_same_place = (second.x - first.x).hypot(second.y - first.y) <= longest_slip
  if target.closest(".keyboard") is some(keyboard) {
    return has_given_way and is_same_place and now_there == keyboard
  }

  if not second.is_in_maker or is_in(target, harmless_parts) { return false }

  has_closed_a_list = first.open_picker is not none and first.open_picker != second.open_picker
  has_closed_a_list or (has_given_way and (is_same_place or not first.is_in_maker))
}

// Keys and pieces move as they're pressed, so the keyboard and the beach each count as one control.
fn control_at(x: F64, y: F64) -> Element? {
  element = try document.element_from_point(x, y)
  element.closest(".keyboard, .board") else element.closest("button") else element
}

fn is_in(element: Element, selector: Str) -> Bool { element.closest(selector) is not none }
