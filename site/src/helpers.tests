// What the page tests share.
import json
import test_tabs { BrowserTab, TestColor, css, open_blank_tab, open_tab, wait }
import ./picture/layout { Point }
import ./rules/design { Design }
import ./rules/helpers { flutter_design }
import ./rules/shelf { Shelf }

// Few frames are enough for most tests, and make them much quicker.
pub fn open_game() -> BrowserTab {
  tab = open_tab("/")
  tab.set_frame_rate(10)
  tab
}

pub fn open_phone(width: Int, height: Int) -> BrowserTab {
  tab = open_blank_tab()
  tab.add_touch_screen()
  tab.resize(width, height)
  tab.visit("/")
  tab.set_frame_rate(10)
  tab
}

// The 32 sizes that README.md speaks of.
pub fn touch_screens() -> List<(Int, Int)> {
  var sizes = List<(Int, Int)>()
  for width in [320, 375, 568, 667, 820, 1024] {
    for height in [280, 331, 480, 520, 700, 900] {
      // No phone is this small both ways.
      if width >= 568 or height >= 480 { sizes.push((width, height)) }
    }
  }

  sizes
}

// A hint is worked out 50 ms after it's asked for.
pub fn wait_for_hint() { wait(200ms) }

// A worker finds the par of a beach in the maker, in My beaches or in a link.
pub fn wait_for_par() { wait(200ms) }

pub fn wait_for_clipboard() { wait(200ms) }

// What one tab saves takes a moment to be heard of in another.
pub fn wait_for_other_tabs() { wait(200ms) }

// Two frames, at the rate that these tests' tabs have.
pub fn wait_for_frames() { wait(200ms) }

// Long enough for him to run where the letters lead, and turn around.
pub fn wait_for_fox() { wait(2s) }

// The ending shows 1.2 seconds after a game is over.
pub fn wait_for_ending() { wait(2s) }

// After this, another press can't be taken for the second half of a double tap.
pub fn wait_out_double_tap() { wait(550ms) }

// A space presses the space bar, which ends a word.
pub fn type_letters(tab: BrowserTab, letters: Str) {
  for key in letters.lower_ascii().chars {
    tab.press(if key == ' ' { "space" } else { "{key}" })
  }
}

pub fn press_keys(tab: BrowserTab, keys: Str) {
  for key in keys.words() { tab.press(key) }
}

// One of the keys that a touch screen gets.
pub fn screen_key(name: Str) -> Text { css(".keyboard button", text: name) }

pub fn tap_keys(tab: BrowserTab, keys: Str) {
  for key in keys.words() { tab.tap(screen_key(key)) }
}

pub fn middle_of(tab: BrowserTab, target: Str) -> Point {
  box = tab.bounding_box(target)
  Point { x: box.x + box.width / 2.0, y: box.y + box.height / 2.0 }
}

// Taps whatever is at this point of the window.
pub fn tap_at(tab: BrowserTab, point: Point) {
  page = tab.bounding_box(css("html"))
  tab.finger_down(css("html"), point.x - page.x, point.y - page.y)
  tab.finger_up()
}

pub fn double_tap_at(tab: BrowserTab, point: Point, gap: Duration = 120ms) {
  tap_at(tab, point)
  wait(gap)
  tap_at(tab, point)
}

pub fn tab_to(tab: BrowserTab, target: Str, key: Str = "tab") {
  for _ in 0..40 {
    if tab.is_focused(target) { return }
    tab.press(key)
  }

  panic("Tab never reaches {target}")
}

// Types each of these words, and presses Enter after it.
pub fn spell(tab: BrowserTab, words: Str) {
  for word in words.words() {
    type_letters(tab, word)
    tab.press("enter")
  }
}

pub fn take_hint(tab: BrowserTab) {
  tab.click("Hint")
  wait_for_hint()
}

pub fn typed(tab: BrowserTab) -> Text { tab.texts(css(".tiles span")).join("") }

pub fn guess(tab: BrowserTab) -> Text { tab.texts(css(".guess strong")).join("") }

pub fn steps(tab: BrowserTab) -> Text { tab.texts(css(".steps strong")).join("") }

pub fn turns(tab: BrowserTab) -> List<Text> { tab.texts(css(".turns li")) }

pub fn words_and_par(tab: BrowserTab) -> Text { tab.texts(css(".count")).join("") }

pub fn choose_beach(tab: BrowserTab, name: Str) {
  tab.click("Beaches")
  tab.click("Play {name}")
}

// The name on the header's button, which only its description has on a narrow screen. A trial has
// a heading in that button's place.
pub fn beach_name(tab: BrowserTab) -> Text {
  if tab.count(css(".beach")) == 0 { return tab.texts(css("h1")).join(", ") }
  is_narrow = tab.texts(css(".beach span")).is_empty()
  if not is_narrow { return tab.texts(css(".beach")).join("") }
  tab.attribute(css(".beach"), "aria-description") else panic("the button has no description")
}

// The beach, the words played, the open word, his guess and his steps from the nest.
pub fn scene(tab: BrowserTab) -> Text {
  "{beach_name(tab)} [{turns(tab).join(", ")}] [{typed(tab)}] {guess(tab)} {steps(tab)}"
}

pub fn ending(tab: BrowserTab) -> Text {
  wait_for_ending()
  tab.texts(css(".ending h2")).join("")
}

pub fn head_start() -> Design { flutter_design("Head Start", 1) }

pub fn open_with_saved(designs: [Design]) -> BrowserTab {
  tab = open_game()
  tab.store(:local, "beaches", json.encode(Shelf { designs }))
  tab
}

pub fn open_list(tab: BrowserTab) {
  tab.click("Beaches")
  wait_for_par()
}

// The first of My beaches is number 1.
pub fn choose_made(tab: BrowserTab, number: Int) {
  open_list(tab)
  tab.click(css(".mine li:nth-child({number}) .choice"))
}

pub fn open_maker(tab: BrowserTab) {
  tab.click("Beaches")
  tab.click("Make a beach")
  wait_out_double_tap()
}

// What the maker says of its beach, once it has had time to work that out.
pub fn ruling(tab: BrowserTab) -> Text {
  wait_for_par()
  tab.texts(css(".ruling")).join("")
}

// A piece's row and cell, as the maker gives them.
pub fn place_of(tab: BrowserTab, piece: Str) -> Text {
  tab.attribute(piece, "aria-description") else panic("{piece} has no place")
}

// The maker's stones and words, and then each piece and its place, in the order that they're shown.
pub fn maker_layout(tab: BrowserTab) -> List<Text> {
  var parts = tab.texts(css(".picker h2, .chip"))
  for i in 0..tab.count(css(".handle")) {
    handle = css(".handle:nth-of-type({i + 1})")
    parts.push("{tab.name_of(handle)}: {place_of(tab, handle)}")
  }

  parts
}

// A tab can only visit a path, so this leaves off the link's site.
pub fn path_of(link: Str) -> Text {
  (site, code) = link.cut_text("/#")
  expect site.starts_with("http")
  "/#{code else panic("{link} holds no beach")}"
}

pub fn copy_link(tab: BrowserTab, name: Str) -> Text {
  tab.click("Copy link to {name}")
  wait_for_clipboard()
  path_of(tab.copied() else panic("nothing was copied"))
}

// The path that a design's link ought to have. It's spelled out here, and not taken from link.stet.
pub fn link_to(design: Design) -> Text { "/#{design.to_code()}" }

pub fn open_link(tab: BrowserTab, link: Str) {
  tab.visit(link)
  wait_for_par()
}

// Each entry of My beaches, with its chicks if it can be played.
pub fn made_beaches(tab: BrowserTab) -> List<Text> {
  open_list(tab)
  var entries = tab.texts(css(".mine .choice"))
  for i in 0..entries.size {
    chicks = tab.attribute(css(".mine li:nth-child({i + 1}) .choice"), "aria-description")
    entries[i].add(", {chicks else continue}")
  }

  tab.click("Close")
  entries
}

// The place is in the picture's units, of which there are 1,000 across.
pub fn color_at(tab: BrowserTab, canvas: Str, x: F64, y: F64) -> TestColor {
  scale = tab.bounding_box(css(canvas)).width / 1000.0
  tab.color_at(css(canvas), x * scale, y * scale)
}

// Whether the scene has this color anywhere along a short level line.
pub fn shows(tab: BrowserTab, color: TestColor, x: F64, y: F64, length: Int = 1) -> Bool {
  for offset in 0..length {
    found = color_at(tab, "#scene", x + F64(offset), y)
    if found.a > 200
        and (found.r - color.r).abs() + (found.g - color.g).abs() + (found.b - color.b).abs() < 12 {
      return true
    }
  }

  false
}

pub const teal = TestColor { r: 11, g: 122, b: 117 }
pub const red = TestColor { r: 194, g: 55, b: 43 }
