import test_tabs { BoundingBox, BrowserTab, css }
import ../helpers {
  ending, head_start, link_to, middle_of, open_link, open_phone, scene, screen_key, spell, steps,
  tap_at, touch_screens, turns, wait_for_ending, wait_out_double_tap,
}
import ../rules/beach { Stone }
import ../rules/grid { cell }

with test_tabs

const cut_link = "/#beach-oops"

// Taps where each key is, whatever may be over it.
fn tap_at_keys(tab: BrowserTab, keys: Str) {
  for key in keys.words() { tap_at(tab, middle_of(tab, screen_key(key))) }
}

test "a word can be tapped out while a refused link's notice shows" {
  set_time_limit(120s)
  (width, height) = each((390, 800), (320, 568), (667, 375))
  tab = open_phone(width, height)
  open_link(tab, cut_link)
  tap_at_keys(tab, "C A R P E T Enter")
  expect turns(tab) == ["CARPET"] and steps(tab) == "5"
  expect tab.has_text(css(".toast"), "That link can't be read.")
  expect not tab.bounding_box(css(".toast")).overlaps(tab.bounding_box(css(".mind")))
}

test "a word can be tapped out on the next beach, while the last one's notice shows" {
  set_time_limit(120s)
  (is_storage_full, notice) =
    each((false, "Copied."), (true, "Your changes couldn't be saved on this device."))
  tab = open_phone(390, 800)
  tab.set_storage_full(is_storage_full)
  spell(tab, "CARPET PUFFIN WHISKER")
  expect ending(tab) == "3 chicks hatched!"
  tab.tap("Copy result")
  tab.tap("Next beach")
  tap_at_keys(tab, "S H E E T Enter")
  expect scene(tab) == "Once Bitten [SHEET] [] Your eggs 7" and tab.is_visible(notice)
}

// The longest notice that there is.
fn refuse_crowded_link(tab: BrowserTab) {
  var design = head_start()
  design.sketch.stones[0] = Stone { word: "BARNACLE", cell: cell(12, 6) }
  open_link(tab, link_to(design))
  expect tab.has_text(css(".toast"), "BARNACLE has to be at least three steps from the fox.")
}

// Shows Stet's own notice, and more toasts than a small screen has room for.
fn pile_up_notices(tab: BrowserTab) {
  tab.set_storage_full(true)
  tab.click("Mute")
  for _ in 0..3 { open_link(tab, cut_link) }
  refuse_crowded_link(tab)
}

fn is_inside(part: BoundingBox, whole: BoundingBox) -> Bool {
  part.x > whole.x - 1.0
    and part.y > whole.y - 1.0
    and part.x + part.width < whole.x + whole.width + 1.0
    and part.y + part.height < whole.y + whole.height + 1.0
}

fn notice_faults(tab: BrowserTab, width: Int, height: Int) -> List<Text> {
  var faults = List<Text>()
  window = BoundingBox { x: 0.0, y: 0.0, width: F64(width), height: F64(height) }
  needed = tab.bounding_boxes(css(".mind, .keyboard"))
  (toasts, own) = (tab.bounding_box(css(".toasts")), tab.bounding_box(css("#notices")))
  if needed.any(box => box.overlaps(toasts) or box.overlaps(own)) { faults.push("in the way") }
  if not is_inside(toasts, window) or not is_inside(own, window) { faults.push("off the screen") }
  if toasts.overlaps(own) { faults.push("one over another") }

  // The newest toast is the first, and the rest can be scrolled to.
  if not is_inside(tab.bounding_box(css(".toast:first-child")), toasts)
      or not is_inside(tab.bounding_box(css("#notices p")), own) {
    faults.push("cut off")
  }

  faults
}

test "on a screen of any shape, notices can be read and leave the keys and his guess clear" {
  set_time_limit(300s)
  words = each("CARPET", "CARPET PUFFIN WHISKER")
  tab = open_phone(390, 780)
  spell(tab, words)
  wait_for_ending()
  pile_up_notices(tab)

  var faults = List<Text>()
  for (width, height) in touch_screens() {
    tab.resize(width, height)
    for scroll in [-2000.0, 70.0, 2000.0] {
      tab.scroll_by(css(".mind"), 0.0, scroll)
      for fault in notice_faults(tab, width, height) {
        faults.push("{width} by {height}, scrolled by {scroll}: {fault}")
      }
    }
  }

  expect faults.join(", ") == ""
}

test "on the smallest screens, each notice in a pile can be closed" {
  set_time_limit(120s)
  (width, height) = each((320, 480), (568, 280))
  tab = open_phone(width, height)
  pile_up_notices(tab)
  for left in reverse 0..4 {
    tap_at(tab, middle_of(tab, css(".toast:first-child button")))
    wait_out_double_tap()
    expect tab.count(css(".toast")) == left
  }

  tap_at(tab, middle_of(tab, css("#notices button")))
  expect tab.count(css("#notices p")) == 0 and steps(tab) == "3"
}
