import test_tabs { BrowserTab, css, role, wait }
import ./helpers {
  double_tap_at, ending, head_start, middle_of, open_game, open_link, open_maker, open_phone, spell,
  tap_at, verdict,
}
import ./picture/layout { Point }

with test_tabs

fn choose_the_fox(tab: BrowserTab) {
  open_maker(tab)
  wait(1s)
  tab.tap("The fox")
}

fn fox(tab: BrowserTab) -> Text? { tab.attribute("The fox", "aria-description") }

test "a double tap on the ending's Back to the maker moves nothing, and a later tap does" {
  set_time_limit(120s)
  tab = open_phone(1180, 700)
  choose_the_fox(tab)
  tab.tap("Move right")
  wait(200ms)
  tab.tap("Try it")
  spell(tab, "CARPET WHISKER")
  expect ending(tab) == "It works"
  arrow = Point { x: 764.0, y: 311.0 }
  double_tap_at(tab, arrow)
  expect fox(tab) == "Row 7, cell 7" and verdict(tab) == "Par 2"
  wait(800ms)
  tap_at(tab, arrow)
  expect fox(tab) == "Row 5, cell 15" and verdict(tab) == "The fox is in the dunes."
}

test "a double tap on a word only lists it, and one on an arrow counts twice" {
  set_time_limit(120s)
  tab = open_phone(390, 800)
  choose_the_fox(tab)
  tab.tap("Add a word")
  wait(1s)
  double_tap_at(tab, middle_of(tab, role(:option, "BUNCH")))
  expect tab.is_visible("Remove: BUNCH") and tab.is_visible("4 of 11 words")
  expect fox(tab) == "Row 7, cell 6" and verdict(tab) == "Par 3"
  wait(800ms)
  double_tap_at(tab, middle_of(tab, "Move right"))
  expect fox(tab) == "Row 7, cell 8"
}

test "a double click on a link's Not now moves nothing" {
  tab = open_game()
  choose_the_fox(tab)
  open_link(tab, "/#{head_start().to_code()}")
  wait(1s)
  tab.double_click("Not now")
  expect fox(tab) == "Row 7, cell 6" and verdict(tab) == "Par 3"
}
