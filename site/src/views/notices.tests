import test_tabs { BoundingBox, BrowserTab, css, wait }
import ../helpers {
  ending, middle_of, open_link, open_phone, scene, screen_key, spell, steps, tap_at, turns,
}

with test_tabs

const cut_link = "/#beach-oops"

// Taps where each key is, whatever may be over it.
fn tap_at_keys(tab: BrowserTab, keys: Str) {
  for key in keys.words() { tap_at(tab, middle_of(tab, screen_key(key))) }
}

test "a word can be tapped out while a refused link's notice shows" {
  (width, height) = each((390, 800), (320, 568), (667, 375))
  tab = open_phone(width, height)
  open_link(tab, cut_link)
  tap_at_keys(tab, "C A R P E T Enter")
  expect turns(tab) == ["CARPET"] and steps(tab) == "5"
  expect tab.has_text(css(".toast"), "That link can't be read.")
  expect not tab.bounding_box(css(".toast")).overlaps(tab.bounding_box(css(".mind")))
}

test "or on the next beach, while the last one's notice shows" {
  set_time_limit(120s)
  (is_storage_full, notice) =
    each((false, "Copied."), (true, "Your changes couldn't be saved on this device."))
  tab = open_phone(390, 800)
  tab.set_storage_full(is_storage_full)
  spell(tab, "CARPET PUFFIN WHISKER")
  expect ending(tab) == "3 chicks hatched!"
  tab.tap("Copy result")
  tab.tap("Next beach")
  wait(100ms)
  tap_at_keys(tab, "S H E E T Enter")
  expect scene(tab).ends_with("[SHEET] [] Your eggs 7") and tab.is_visible(notice)
  expect tab.attribute("Beaches", "aria-description") == "Once Bitten"
}
