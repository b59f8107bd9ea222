import test_tabs { BrowserTab, css, role, wait }
import ./helpers {
  double_tap_at, ending, head_start, link_to, maker_layout, middle_of, open_game, open_link,
  open_maker, open_phone, place_of, ruling, spell, tap_at, wait_for_par,
}
import ./picture/layout { Point }

with test_tabs

fn choose_the_fox(tab: BrowserTab) {
  open_maker(tab)
  tab.tap("The fox")
}

test "a double tap on the ending's Back to the maker moves nothing, and a later tap does" {
  set_time_limit(120s)
  tab = open_phone(1180, 700)
  choose_the_fox(tab)
  tab.tap("Move right")
  wait_for_par()
  tab.tap("Try it")
  spell(tab, "CARPET WHISKER")
  expect ending(tab) == "It works"
  arrow = Point { x: 764.0, y: 311.0 }
  double_tap_at(tab, arrow)
  expect place_of(tab, "The fox") == "Row 7, cell 7" and ruling(tab) == "Par 2"
  wait(800ms)
  tap_at(tab, arrow)
  expect place_of(tab, "The fox") == "Row 5, cell 15" and ruling(tab) == "The fox is in the dunes."
}

test "a double tap on a word only lists it, and one on an arrow counts twice" {
  set_time_limit(120s)
  tab = open_phone(390, 800)
  choose_the_fox(tab)
  tab.tap("Add a word")
  wait(1s)
  double_tap_at(tab, middle_of(tab, role(:option, "BUNCH")))
  expect tab.is_visible("Remove: BUNCH") and tab.is_visible("4 of 11 words")
  expect place_of(tab, "The fox") == "Row 7, cell 6" and ruling(tab) == "Par 3"
  wait(800ms)
  double_tap_at(tab, middle_of(tab, "Move right"))
  expect place_of(tab, "The fox") == "Row 7, cell 8"
}

test "a double click on a link's Not now moves nothing" {
  tab = open_game()
  choose_the_fox(tab)
  open_link(tab, link_to(head_start()))
  wait(1s)
  tab.double_click("Not now")
  expect place_of(tab, "The fox") == "Row 7, cell 6" and ruling(tab) == "Par 3"
}

type Cover = beaches | trial | offer | not_saved | toast | word_list | stone_list | unwanted_list

// Puts something over the maker, and returns what to press to take it away.
fn cover_with(tab: BrowserTab, cover: Cover) -> Text {
  match cover {
    :beaches => {
      tab.click("Back to the game")
      wait(1s)
      tab.click("Beaches")
      "Make a beach"
    }
    :trial => {
      tab.click("Try it")
      "Back to the maker"
    }
    :offer => {
      open_link(tab, link_to(head_start()))
      "Not now"
    }
    :not_saved => {
      tab.set_storage_full(true)
      tab.click("Save")
      "Close"
    }
    :toast => {
      open_link(tab, "/#beach-oops")
      "Dismiss"
    }
    :word_list | :unwanted_list => {
      tab.click("Add a word")
      if cover == :word_list { role(:option, "BUNCH") } else { css("h1") }
    }
    :stone_list => {
      tab.click("Add a stone")
      role(:option, "BUCKET")
    }
  }
}

fn press_on(tab: BrowserTab, target: Str, is_touch: Bool) {
  if is_touch { tab.tap(target) } else { tab.click(target) }
}

test "whatever uncovers the maker, no press changes the layout at once, and each does later" {
  set_time_limit(180s)
  cover = Cover.all[each(0..Cover.all.size)]
  is_touch = each(true, false)
  tab = if is_touch { open_phone(390, 800) } else { open_game() }
  open_maker(tab)
  way_out = cover_with(tab, cover)
  wait(1s)
  press_on(tab, way_out, is_touch)

  // Choosing a piece isn't a change.
  tab.focus("Stone CARP")
  controls = [css(".board"), "Move right", "Remove", "Add a dune", "Remove: PUFFIN", "Remove: PUFF"]
  before = maker_layout(tab)
  for control in controls {
    wait(50ms)
    press_on(tab, control, is_touch)
    expect maker_layout(tab) == before
  }

  for control in controls {
    wait(700ms)
    earlier = maker_layout(tab)
    press_on(tab, control, is_touch)
    expect maker_layout(tab) != earlier
  }
}

// A new piece is scrolled into sight, which brings something else under the finger.
test "a double tap on a control that scrolls the maker does no more than one tap" {
  set_time_limit(180s)
  (width, height) = each((320, 480), (320, 568), (375, 520))
  var layouts = List<List<Text>>()
  for taps in 1..=2 {
    tab = open_phone(width, height)
    open_maker(tab)
    tab.scroll_by(css(".ruling"), 0.0, 2000.0)
    wait(1s)
    spot = middle_of(tab, "Add a dune")
    if taps == 1 { tap_at(tab, spot) } else { double_tap_at(tab, spot) }
    layouts.push(maker_layout(tab))
  }

  expect layouts[0] == layouts[1]
}
