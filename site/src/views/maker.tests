import test_tabs { BrowserTab, css }
import ../helpers {
  choose_beach, color_at, copy_link, head_start, link_to, made_beaches, open_game, open_maker,
  open_phone, path_of, place_of, press_keys, ruling, scene, tab_to, tap_keys, type_letters,
  wait_for_frames, wait_for_par, wait_out_double_tap,
}
import ../rules/levels { levels }

with test_tabs

fn expect_head_start_beside_car(tab: BrowserTab) {
  expect scene(tab) == "First Flutter [] [CAR] CARP 6"
  expect made_beaches(tab) == ["Head Start Par 2, 0 chicks"]
}

test "a beach can be made with the mouse, while the game waits" {
  tab = open_game()
  type_letters(tab, "CAR")
  open_maker(tab)
  expect place_of(tab, "The fox") == "Row 7, cell 6" and ruling(tab) == "Par 3"
  tab.hover("The fox")
  tab.pointer_down()
  scale = tab.bounding_box(css(".board")).width / 1000.0
  tab.point_at(css(".board"), 440.0 * scale, 354.0 * scale)
  tab.pointer_up()
  expect ruling(tab) == "Par 2"
  tab.type("Name", " Head Start ")
  tab.click("Save")
  expect tab.is_visible("Saved in My beaches.")
  expect copy_link(tab, "Head Start") == link_to(head_start())
  tab.click("Back to the game")
  expect_head_start_beside_car(tab)
  tab.reload()
  expect_head_start_beside_car(tab)
}

test "a beach can be made by keys alone, while the game waits" {
  set_time_limit(120s)
  tab = open_game()
  type_letters(tab, "CAR")
  for control in ["Beaches", "Make a beach"] {
    tab_to(tab, control)
    tab.press("enter")
  }

  tab_to(tab, "The fox")
  tab.press("right")
  expect ruling(tab) == "Par 2"
  tab_to(tab, "Name")
  press_keys(tab, "shift+h e a d space shift+s t a r t tab enter")
  tab_to(tab, "Back to the game", key: "shift+tab")
  tab.press("enter")
  expect_head_start_beside_car(tab)
  press_keys(tab, "p e t enter")
  expect scene(tab) == "First Flutter [CARPET] [] Your eggs 5"
}

test "a beach can be made by touch, with a drag or with two taps, while the game waits" {
  set_time_limit(120s)
  is_dragged = each(true, false)
  tab = open_phone(390, 800)
  tap_keys(tab, "C A R")
  tab.tap("Beaches")
  tab.tap("Make a beach")
  wait_out_double_tap()
  scale = tab.bounding_box(css(".board")).width / 1000.0
  if is_dragged {
    tab.finger_down(css(".board"), 380.0 * scale, 360.0 * scale)
    tab.finger_move(css(".board"), 440.0 * scale, 360.0 * scale)
  } else {
    tab.tap("The fox")
    tab.finger_down(css(".board"), 440.0 * scale, 380.0 * scale)
  }

  tab.finger_up()
  expect ruling(tab) == "Par 2" and not tab.overflows_horizontally(css("html"))
  tab.type("Name", "Head Start")
  tab.tap("Save")
  tab.tap("Back to the game")
  expect_head_start_beside_car(tab)
}

test "nothing that's typed while making counts in the game, wherever the focus is" {
  tab = open_game()
  type_letters(tab, "CAR")
  open_maker(tab)
  for target in [css("h1"), css(".ruling"), css(".board"), "The nest", "Name"] {
    tab.click(target)
    press_keys(tab, "p enter space escape z")
  }

  tab.click("Back to the game")
  expect scene(tab) == "First Flutter [] [CAR] CARP 6" and made_beaches(tab).is_empty()
}

test "an earlier layout's par is never shown, and can't be saved" {
  tab = open_game()
  open_maker(tab)
  expect ruling(tab) == "Par 3"
  tab.focus("The fox")
  for _ in 0..3 {
    tab.press("right")
    expect tab.texts(css(".ruling")) == ["Working out par…"] and tab.is_disabled("Save")
  }

  expect ruling(tab) == "Par 1" and tab.is_enabled("Save")
}

// First Flutter's dune reaches the cell at (650, 236) in the picture, until it's made smaller.
test "the maker's picture follows a change to the layout" {
  tab = open_game()
  open_maker(tab)
  grass = color_at(tab, "#sketch", 650.0, 236.0)
  tab.focus("Dune 1")
  wait_for_frames()
  tab.press("-")
  wait_for_frames()
  sand = color_at(tab, "#sketch", 650.0, 236.0)
  expect grass.g > grass.r and sand.r > sand.g > sand.b
}

test "each change to First Flutter gives its par, or says what's wrong" {
  set_time_limit(180s)
  tab = open_game()
  for (piece, keys, expected) in [
    ("The fox", "left left", "Par 4"),
    ("The fox", "right right right", "Par 1"),
    ("The fox", "right right right right right right", "The fox is in the dunes."),
    ("The nest", "up up right right", "The fox is on the nest."),
    ("Dune 1", "-", "Par 3"),
    ("Dune 1", "- -", "It can't be won in 6 listed words or fewer."),
    ("Dune 1", "delete", "A beach needs 1 to 3 dunes."),
    ("The fox", "delete - =", "Par 3"),
    ("Stone WHISK", "up", "WHISK is too near CARP."),
  ] {
    open_maker(tab)
    tab.focus(piece)
    press_keys(tab, keys)
    expect ruling(tab) == expected and tab.is_enabled("Save") == expected.starts_with("Par")
    tab.click("Back to the game")
  }
}

test "each of the twelve beaches, and today's tide, opens with its own name and par" {
  set_time_limit(180s)
  tab = open_game()
  for (name, par) in levels.map(level => (level.name, level.par)) + [("Tide of 2027-03-01", 4)] {
    choose_beach(tab, name)
    open_maker(tab)
    expect ruling(tab) == "Par {par}" and tab.value("Name") == name and tab.is_enabled("Save")
    tab.click("Back to the game")
  }
}

test "if the browser won't save, the maker says so and gives the link, and can try again" {
  tab = open_game()
  tab.set_storage_full(true)
  open_maker(tab)
  tab.press_in("The fox", "right")
  tab.type("Name", "Head Start")
  wait_for_par()
  for _ in 0..2 {
    tab.click("Save")
    expect tab.is_visible("Not saved") and not tab.is_visible("Saved in My beaches.")
    expect path_of(tab.value("Link to Head Start")) == link_to(head_start())
    tab.click("Close")
  }

  tab.set_storage_full(false)
  tab.click("Save")
  expect tab.is_visible("Saved in My beaches.")
  tab.reload()
  expect made_beaches(tab) == ["Head Start Par 2, 0 chicks"]
}

test "two tabs can make beaches at once, and neither touches the game that's kept" {
  set_time_limit(120s)
  (first, second) = (open_game(), open_game())
  type_letters(first, "CAR")
  for (tab, key) in [(first, "right"), (second, "left")] {
    open_maker(tab)
    tab.press_in("The fox", key)
    tab.type("Name", key)
  }

  wait_for_par()
  first.click("Save")
  second.click("Save")
  second.reload()
  expect scene(second) == "First Flutter [] [CAR] CARP 6"
  expect made_beaches(second).map(entry => Text(entry.cut(' ').0)) == ["right", "left"]
}
