// Drops the second half of a double tap or click, when the first has uncovered a key or something
// that changes the maker's layout. Stet does that only for a click on a button in the same place,
// and the keys and the maker's beach need no click.
import browser

const longest_gap = 500ms

// The halves of a double tap are within this many pixels of each other.
const longest_slip = 24.0

// Each view marks its own parts for this file, with a data-double-tap attribute.
const keys = "[data-double-tap=keys]"
const maker = "[data-double-tap=maker]"
const open_lists = "[data-double-tap=picker] [aria-expanded=true]"

// Keys and pieces move as they're pressed, so the keyboard and the board each count as one control.
const single_controls = "{keys}, [data-double-tap=board]"

// The parts of the maker that can't change its layout. Any other part is taken to.
const harmless_parts = "input, [data-double-tap=harmless]"

// A press, and how things stood as it began.
data Tap { x: F64, y: F64, control: Element?, is_in_maker: Bool, open_list: Element? }

pub view DoubleTapGuard() {
  var latest: Tap? = none
  var is_dropping = false

  // The last tap that counted, for as long as another could be its second half.
  var first_half: Tap? = none

  task listen {
    window.on_pointerdown(event => press(event), capture: true)
    window.on_touchstart(event => if @is_dropping { event.stop_propagation() }, capture: true)
    window.on_pointerup(_ => if not @is_dropping { await_second_half() }, capture: true)

    // A click that a key makes has no count.
    window.on_click(
      event => if @is_dropping and event.detail > 0 { event.stop_propagation() },
      capture: true,
    )
    await until false
  }

  fn press(event: browser.PointerEvent) {
    target = event.target_element else return
    tap = Tap {
      x: event.client_x,
      y: event.client_y,
      control: control_at(event.client_x, event.client_y),
      is_in_maker: is_in(target, maker),
      open_list: document.query_selector(open_lists),
    }

    @latest = tap
    @is_dropping = @first_half is some(first) and is_stray(first, tap, target)
    if @is_dropping { event.stop_propagation() }
  }

  action await_second_half() {
    restart if running

    @first_half = @latest
    await sleep(longest_gap)
    @first_half = none
  }
}

fn is_stray(first: Tap, second: Tap, target: Element) -> Bool {
  if target.closest(keys) is some(keyboard) { return is_stray_key(first, second, keyboard) }
  can_change_layout = second.is_in_maker and not is_in(target, harmless_parts)
  can_change_layout and is_stray_edit(first, second)
}

// README.md's rule 20: the keys have taken the place of the button that was tapped.
fn is_stray_key(first: Tap, second: Tap, keyboard: Element) -> Bool {
  now_there = control_at(first.x, first.y)
  first.control != keyboard and now_there == keyboard and is_in_same_place(first, second)
}

// README.md's rule 21, a line for each of its cases.
fn is_stray_edit(first: Tap, second: Tap) -> Bool {
  has_given_way = control_at(first.x, first.y) != first.control

  has_uncovered_maker = has_given_way and not first.is_in_maker
  has_closed_list = first.open_list is not none and first.open_list != second.open_list
  has_moved_controls = has_given_way and is_in_same_place(first, second)
  has_uncovered_maker or has_closed_list or has_moved_controls
}

fn is_in_same_place(first: Tap, second: Tap) -> Bool {
  (second.x - first.x).hypot(second.y - first.y) <= longest_slip
}

fn control_at(x: F64, y: F64) -> Element? {
  element = try document.element_from_point(x, y)
  element.closest(single_controls) else element.closest("button") else element
}

fn is_in(element: Element, selector: Str) -> Bool { element.closest(selector) is not none }
