import test_tabs { BrowserTab, css, open_blank_tab, wait }
import ../helpers { choose_beach, guess, turns, typed }

with test_tabs

fn open_phone(width: Int, height: Int) -> BrowserTab {
  tab = open_blank_tab()
  tab.add_touch_screen()
  tab.resize(width, height)
  tab.visit("/")
  tab.set_frame_rate(10)
  tab
}

test "a word can be rehearsed and played by touch alone" {
  tab = open_phone(390, 780)
  tab.tap("Rehearse CARPET")
  expect tab.texts(css(".rehearsed .letters")) == ["CARPET"]
  expect tab.texts(css(".useful")) == ["W", "P", "C"]
  for letter in ["C", "A", "R"] { tab.tap(css(".keyboard button", text: letter)) }
  expect typed(tab) == "CAR" and guess(tab) == "CARP" and tab.texts(css(".useful")) == ["P"]
  for letter in ["P", "E", "T", "Enter"] { tab.tap(css(".keyboard button", text: letter)) }
  expect turns(tab) == ["CARPET"]
}

test "the beach, the guess, the words and the keys are all on the screen at once" {
  (width, height) = each((360, 700), (390, 780), (844, 390), (820, 1180), (1024, 768))
  tab = open_phone(width, height)
  choose_beach(tab, "Sherbet Sands")
  wait(200ms)
  expect not tab.overflows_horizontally(css("html"))
  keys = tab.bounding_box(css(".keyboard"))
  expect keys.y + keys.height <= F64(height)
  for part in [".stage", ".mind", ".words"] {
    box = tab.bounding_box(css(part))
    expect box.y >= 0.0 and box.y + box.height <= F64(height) and not box.overlaps(keys)
  }
}

test "on a small phone on its side, reaching the keys doesn't scroll his guess away" {
  tab = open_phone(568, 280)
  choose_beach(tab, "Sherbet Sands")
  for letter in ["S", "H", "E", "Z"] { tab.tap(css(".keyboard button", text: letter)) }
  expect tab.bounding_box(css(".mind")).y >= 0.0 and tab.bounding_box(css(".stage")).y >= 0.0
}
