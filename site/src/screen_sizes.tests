// How the game's whole screen is laid out, on touch screens of many sizes.
import test_tabs { BrowserTab, css }
import ./helpers {
  choose_beach, open_phone, spell, tap_keys, touch_screens, type_letters, wait_for_ending,
  wait_for_frames, wait_for_hint,
}

with test_tabs

test "the beach, the guess, the words and the keys are all on the screen at once" {
  (width, height) = each((360, 700), (390, 780), (844, 390), (820, 1180), (1024, 768))
  tab = open_phone(width, height)
  choose_beach(tab, "Sherbet Sands")
  wait_for_frames()
  expect not tab.overflows_horizontally(css("html"))
  keys = tab.bounding_box(css(".keyboard"))
  expect keys.y + keys.height <= F64(height)
  for part in [".stage", ".mind", ".words"] {
    box = tab.bounding_box(css(part))
    expect box.y >= 0.0 and box.y + box.height <= F64(height) and not box.overlaps(keys)
  }
}

test "on a small phone on its side, reaching the keys doesn't scroll his guess away" {
  tab = open_phone(568, 280)
  choose_beach(tab, "Sherbet Sands")
  tap_keys(tab, "S H E Z")
  expect tab.bounding_box(css(".mind")).y >= 0.0 and tab.bounding_box(css(".stage")).y >= 0.0
}

test "on a phone on its side, a hint and the ending appear where they can be read" {
  set_time_limit(120s)
  tab = open_phone(667, 331)
  tab.tap("Hint")
  wait_for_hint()
  expect_below_panel(tab, ".hint")
  spell(tab, "CARPET PUFFIN WHISKER")
  wait_for_ending()
  expect_below_panel(tab, ".ending")
}

fn expect_below_panel(tab: BrowserTab, part: Str) {
  box = tab.bounding_box(css(part))
  (panel, side) = (tab.bounding_box(css(".mind")), tab.bounding_box(css(".side")))
  expect box.y >= panel.y + panel.height and box.y + box.height <= side.y + side.height
}

fn is_on_screen(tab: BrowserTab, part: Str, height: Int) -> Bool {
  box = tab.bounding_box(css(part))
  box.y > -0.5 and box.y + box.height < F64(height) + 0.5
}

fn is_in_sight(tab: BrowserTab, part: Str, height: Int) -> Bool {
  is_on_screen(tab, part, height)
    and not tab.bounding_box(css(part)).overlaps(tab.bounding_box(css(".keyboard")))
}

// What goes wrong at the present size, with the page scrolled to its top and then to its end.
fn layout_faults(tab: BrowserTab, height: Int) -> List<Text> {
  var faults = List<Text>()
  for part in [".mind", ".keyboard"] { tab.scroll_by(css(part), 0.0, -2000.0) }
  if tab.overflows_horizontally(css("html")) { faults.push("too wide") }
  if tab.overflows_horizontally(css(".mind")) { faults.push("panel too narrow") }
  if not is_in_sight(tab, ".stage", height) { faults.push("beach hidden") }
  if not is_in_sight(tab, ".mind", height) { faults.push("panel hidden") }

  // When he's on the bottom row, his bubble reaches 498 down the picture's 730.
  stage = tab.bounding_box(css(".stage"))
  if tab.bounding_box(css(".spelling")).y < stage.y + stage.height * 498.0 / 730.0 {
    faults.push("tiles too high")
  }

  for part in [".mind", ".keyboard"] { tab.scroll_by(css(part), 0.0, 2000.0) }
  if not is_on_screen(tab, ".keyboard", height) { faults.push("keys hidden") }
  if not is_in_sight(tab, ".mind", height) { faults.push("panel scrolled away") }
  faults
}

// This is the fullest that the page gets: the longest list, many turns, and the longest prompt.
test "on a screen of any shape, his guess and the keys are in sight together" {
  set_time_limit(300s)
  tab = open_phone(390, 780)
  choose_beach(tab, "Sherbet Sands")
  spell(tab, "PARADE HARPY HAMMOCK SHEET HAMLET PARRY HARPY SHELF HARPY")
  type_letters(tab, "SHERBETS")
  expect tab.is_visible("That's not on your list. Enter gives it up.")

  var faults = List<Text>()
  for (width, height) in touch_screens() {
    tab.resize(width, height)
    for fault in layout_faults(tab, height) { faults.push("{width} by {height}: {fault}") }
  }

  expect faults.join(", ") == ""
}
