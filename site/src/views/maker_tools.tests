import test_tabs { BrowserTab, css, role, wait }
import ../helpers {
  choose_beach, choose_made, ending, head_start, made_beaches, open_game, open_list, open_maker,
  open_phone, open_with_saved, place_of, press_keys, ruling, spell, type_letters, typed,
  wait_out_double_tap,
}

with test_tabs

fn save_as(tab: BrowserTab, name: Str, par: Str) {
  tab.type("Name", name)
  expect ruling(tab) == par
  tab.click("Save")
  tab.click("Back to the game")
}

test "a beach that's put back together is the same one, and a namesake is another" {
  set_time_limit(180s)
  tab = open_with_saved([head_start()])
  choose_made(tab, 1)
  spell(tab, "CARPET WHISKER")
  expect ending(tab) == "3 chicks hatched!"
  open_maker(tab)
  tab.click("Remove: CARPET")
  tab.press_in("Stone CARP", "delete")
  expect tab.texts(css(".picker h2")) == ["2 of 9 stones", "2 of 11 words"]
  tab.type("Add a word", "carp")
  tab.press("enter")
  tab.type("Add a stone", "carp")
  press_keys(tab, "enter down right right right right right right right")
  expect place_of(tab, "Stone CARP") == "Row 5, cell 14"
  save_as(tab, "First Flutter", "Par 2")
  expect made_beaches(tab) == ["First Flutter Par 2, 3 chicks"]

  open_maker(tab)
  tab.focus("The fox")
  press_keys(tab, "left left left")
  save_as(tab, "First Flutter", "Par 4")
  expect made_beaches(tab) == ["First Flutter Par 2, 3 chicks", "First Flutter Par 4, 0 chicks"]
  open_list(tab)
  expect tab.attribute(css(".beaches ol li:first-child button"), "aria-description") == "0 chicks"
  tab.click("Close")
  choose_made(tab, 2)
  type_letters(tab, "CA")
  tab.reload()
  expect tab.is_visible("0 words, par 4") and typed(tab) == "CA"
}

test "stones and words are found by their first letters, less those that are there already" {
  tab = open_game()
  open_maker(tab)
  for (field, letters, found) in [
    ("Add a stone", "car", "CARAVAN CARTOON"),
    ("Add a stone", "Te", "TEAPOT TEMPEST TENT"),
    ("Add a stone", "arp", ""),
    ("Add a word", "CAR", "CARAT CARTON"),
    // LIMERICK is only on one of the twelve, and LIMIT only in the tides.
    ("Add a word", "lim", "LIMBO LIMERICK LIMIT LIMPET"),
  ] {
    tab.type(field, letters)
    expect tab.texts(role(:option)).join(" ") == found
    tab.press("escape")
  }
}

test "a finger can add, move, resize and remove" {
  set_time_limit(120s)
  tab = open_phone(390, 800)
  tab.tap("Beaches")
  tab.tap("Make a beach")
  wait_out_double_tap()
  for control in ["Add a dune", "Move up", "Move right", "Larger"] { tab.tap(control) }
  expect place_of(tab, css("#chosen")) == "Row 4, cell 9" and tab.is_visible("3 steps")
  tab.tap("Add a dune")
  expect tab.is_disabled("Add a dune")
  tab.tap("Remove")
  expect tab.texts(css(".pin")) == ["1", "2"] and tab.is_enabled("Add a dune")

  tab.type("Add a stone", "se")
  tab.tap(role(:option, "SEAL"))
  wait_out_double_tap()
  tab.tap("Move down")
  expect ruling(tab) == "Par 1" and tab.name_of(css("#chosen")) == "Stone SEAL"
  tab.tap("Move left")
  expect ruling(tab) == "SEAL has to be at least three steps from the fox."

  // PUFF slides to where CARP was, and the second tap of a double tap doesn't remove a chip.
  for word in ["SEAL", "CARP", "PUFF", "WHISK"] {
    tab.tap("Remove: {word}")
    wait(1s)
  }

  expect ruling(tab) == "A beach needs 1 to 9 stones." and tab.count(css(".handle")) == 4
}

test "a stone and a dune on one cell can each be touched" {
  tab = open_phone(390, 800)
  choose_beach(tab, "Once Bitten")
  open_maker(tab)
  for piece in ["Stone MONK", "Dune 1"] {
    tab.tap(piece)
    expect tab.name_of(css("#chosen")) == piece and place_of(tab, css("#chosen")) == "Row 1, cell 2"
  }
}

test "a word too many, or no name, can't be saved" {
  tab = open_game()
  choose_beach(tab, "Sherbet Sands")
  open_maker(tab)
  tab.type("Add a word", "cork")
  press_keys(tab, "enter escape")
  expect ruling(tab) == "A beach needs 1 to 11 listed words." and tab.is_disabled("Save")
  tab.click("Remove: CORK")
  tab.type("Name", "  ")
  expect ruling(tab) == "A beach needs a name of 1 to 24 characters." and tab.is_disabled("Save")
}

test "a flag counts as two of a name's 24 characters" {
  tab = open_game()
  open_maker(tab)
  tab.type("Name", "🇳🇿".repeat(12))
  expect ruling(tab) == "Par 3"
  tab.type("Name", "🇳🇿".repeat(12) + "x")
  expect ruling(tab) == "A beach needs a name of 1 to 24 characters."
}

test "the maker survives random clicks and keys" {
  set_time_limit(180s)
  tab = open_game()
  open_maker(tab)
  tab.run_random_steps(60)
}
