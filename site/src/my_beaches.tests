import test_tabs { BrowserTab, css }
import ./helpers {
  choose_made, ending, head_start, made_beaches, open_list, open_maker, open_with_saved, scene,
  spell, take_hint, type_letters,
}
import ./rules/helpers as rules { flutter_design }

with test_tabs

fn ask_to_remove(tab: BrowserTab, name: Str, answer: Str) {
  open_list(tab)
  tab.click("Remove {name}")
  tab.click(css(".confirm button", text: answer))
  tab.click("Close")
}

test "a made beach plays by all the rules, and its chicks are its own" {
  set_time_limit(120s)
  tab = open_with_saved([head_start()])
  choose_made(tab, 1)
  spell(tab, "CARPET")
  type_letters(tab, "WH")
  tab.reload()
  expect scene(tab) == "Head Start [CARPET] [WH] WHISK 8" and tab.is_visible("1 word, par 2")
  spell(tab, "ISKER")
  expect ending(tab) == "3 chicks hatched!"
  tab.click("Start over")
  spell(tab, "CARPET PUFFIN WHISKER")
  expect ending(tab) == "2 chicks hatched!"
  expect made_beaches(tab) == ["Head Start Par 2, 3 chicks"]
  tab.click("Choose a beach")
  expect tab.attribute("Play First Flutter", "aria-description") == "0 chicks"
  expect tab.is_visible("0 of 36 chicks hatched")
}

test "a hint works on a made beach, and costs its chick" {
  tab = open_with_saved([flutter_design("One Word", 3)])
  choose_made(tab, 1)
  take_hint(tab)
  expect tab.texts(css(".hint")) == ["WHISKER will finish the job."]
  spell(tab, "WHISKER")
  expect ending(tab) == "2 chicks hatched!"
  expect tab.has_text(css(".ending"), "Do it in 1 word, with no free move or hint")
}

test "a copy with a built-in beach's name is another beach" {
  tab = open_with_saved([flutter_design("First Flutter", 0)])
  type_letters(tab, "CAR")
  open_list(tab)
  expect tab.texts(css("[aria-current=true] strong")) == ["1. First Flutter"]
  tab.click(css(".mine .choice"))
  expect scene(tab) == "First Flutter [] [] Your eggs 3"
  type_letters(tab, "CA")
  choose_made(tab, 1)
  expect scene(tab) == "First Flutter [] [CA] CARP 5"
  open_list(tab)
  expect tab.texts(css("[aria-current=true] strong")) == ["First Flutter"]
}

test "removing a beach asks first, and leaves the game on it alone" {
  set_time_limit(120s)
  tab = open_with_saved([head_start(), flutter_design("Long Way", -2)])
  choose_made(tab, 1)
  spell(tab, "CARPET")
  ask_to_remove(tab, "Head Start", "Cancel")
  expect made_beaches(tab) == ["Head Start Par 2, 0 chicks", "Long Way Par 4, 0 chicks"]
  ask_to_remove(tab, "Head Start", "Remove")
  tab.reload()
  spell(tab, "WHISKER")
  expect ending(tab) == "3 chicks hatched!" and made_beaches(tab) == ["Long Way Par 4, 0 chicks"]
}

test "if the browser won't save a removal, it says so, and the beach is back after a reload" {
  tab = open_with_saved([head_start()])
  tab.set_storage_full(true)
  ask_to_remove(tab, "Head Start", "Remove")
  expect made_beaches(tab).is_empty()
  expect tab.has_text(css(".toast"), "This browser wouldn't save that, so the beach will be back.")
  tab.reload()
  expect made_beaches(tab) == ["Head Start Par 2, 0 chicks"]
}

test "a saved beach that has been damaged can be removed, but not played" {
  var damaged = flutter_design("Damaged", 0)
  damaged.sketch.dunes[0].radius = 2
  tab = open_with_saved([damaged, head_start()])
  expect made_beaches(tab)
    == ["Damaged It can't be won in 6 listed words or fewer.", "Head Start Par 2, 0 chicks"]
  ask_to_remove(tab, "Damaged", "Remove")
  expect made_beaches(tab) == ["Head Start Par 2, 0 chicks"]
}

test "the widest name doesn't push the header off the screen" {
  tab = open_with_saved([flutter_design("W".repeat(24), 0)])
  choose_made(tab, 1)
  for width in [320, 570, 830, 1110] {
    tab.resize(width, 800)
    expect not tab.overflows_horizontally(css("html"))
  }
}

test "keys don't reach the fox from the list, once the beach that had the focus is removed" {
  tab = open_with_saved([head_start()])
  open_list(tab)
  tab.press_in("Remove Head Start", "enter")
  type_letters(tab, "Z")
  tab.press_in(css(".confirm .danger"), "enter")
  type_letters(tab, "Z")
  tab.click("Close")
  expect scene(tab) == "First Flutter [] [] Your eggs 3" and made_beaches(tab).is_empty()
}

test "a game on a beach that's renamed carries on under the new name" {
  tab = open_with_saved([head_start()])
  choose_made(tab, 1)
  type_letters(tab, "CA")
  open_maker(tab)
  tab.type("Name", "Flying Start")
  tab.click("Save")
  tab.click("Back to the game")
  expect scene(tab) == "Flying Start [] [CA] CARP 6"
  tab.reload()
  expect scene(tab) == "Flying Start [] [CA] CARP 6"
}
