import test_tabs { BrowserTab, css }
import ../helpers {
  beach_name, choose_beach, ending, guess, open_game, open_maker, place_of, spell, steps, turns,
  type_letters, typed, wait_for_ending,
}
import ../rules/game { Game }
import ../rules/solver

with test_tabs

fn chicks_on(tab: BrowserTab, name: Str) -> Text? {
  tab.attribute("Play {name}", "aria-description")
}

test "the header shows the beach's name where there's room, and always gives it to a reader" {
  (width, shown) = each((1280, "First Flutter"), (390, ""))
  tab = open_game()
  tab.resize(width, 800)
  expect tab.texts(css(".beach")) == [shown]
  expect tab.attribute("Beaches", "aria-description") == "First Flutter"
}

test "Enter goes on to the next beach, where the fox remembers nothing" {
  tab = open_game()
  spell(tab, "CARPET PUFFIN WHISKER")
  wait_for_ending()
  tab.press("enter")
  expect beach_name(tab) == "Once Bitten" and steps(tab) == "4" and turns(tab).is_empty()
  type_letters(tab, "S")
  expect guess(tab) == "SHEEP"
}

test "the best result is kept over a worse one, a loss and a reload" {
  set_time_limit(120s)
  tab = open_game()
  spell(tab, "CARPET CARPET PUFFIN WHISKER")
  tab.click("Start over")
  spell(tab, "WHISKER Z CARPET PUFFIN WHISKER WHISKER")
  tab.click("Start over")
  spell(tab, "ZEBRA")
  choose_beach(tab, "Second Thoughts")
  spell(tab, "CARPET CARTON CRATER")
  tab.reload()
  expect beach_name(tab) == "Once Bitten"
  tab.click("Beaches")
  expect chicks_on(tab, "First Flutter") == "2 chicks"
    and chicks_on(tab, "Once Bitten") == "0 chicks"
  expect tab.is_visible("5 of 36 chicks hatched") and tab.count(css(".hatched")) == 5
}

test "nothing is saved until a game is won, and then only that beach" {
  set_time_limit(120s)
  tab = open_game()
  spell(tab, "CARPET ZEBRAS")
  expect steps(tab) == "0"
  choose_beach(tab, "Second Thoughts")
  spell(tab, "CARPET CARTON")
  type_letters(tab, "CRATER")
  expect tab.stored(:local, "progress") is none
  tab.press("enter")
  expect tab.stored(:local, "progress") == `{"best":{"Second Thoughts":3}}`
}

test "two tabs keep each other's wins" {
  set_time_limit(120s)
  (first, second) = (open_game(), open_game())
  choose_beach(second, "Second Thoughts")
  spell(first, "CARPET PUFFIN WHISKER")
  spell(second, "CARPET CARTON CRATER")
  first.click("Beaches")
  expect first.is_visible("6 of 36 chicks hatched")
}

test "a damaged save is like a first visit" {
  tab = open_game()
  tab.store(:local, "progress", `{"best": {"First Flutter": 99}}`)
  tab.reload()
  expect beach_name(tab) == "First Flutter"
}

test "a look at the beaches in the middle of a word loses nothing" {
  tab = open_game()
  type_letters(tab, "CARPET")
  tab.click("Beaches")
  type_letters(tab, "ZZ")
  tab.press("escape")
  choose_beach(tab, "First Flutter")
  expect typed(tab) == "CARPET"
  tab.press("enter")
  expect turns(tab) == ["CARPET"]
}

test "choosing another beach in the middle of a word leaves its letters behind" {
  tab = open_game()
  type_letters(tab, "CAR")
  choose_beach(tab, "Second Thoughts")
  expect typed(tab) == "" and guess(tab) == "Your eggs" and steps(tab) == "4"
}

test "the last beach leads back to the list" {
  tab = open_game()
  choose_beach(tab, "The Old Fox")
  spell(tab, "CARAT GRAVEL CARTON PLATEAU PLANT GRANNY")
  wait_for_ending()
  tab.click("Choose a beach")
  expect chicks_on(tab, "The Old Fox") == "3 chicks"
}

test "today's tide goes by the player's own date, and doesn't count among the twelve" {
  set_time_limit(120s)

  // The page's clock starts at 09:00 UTC on March 1, when it's still February in Hawaii.
  tab = test_tabs.open_blank_tab()
  tab.set_time_zone("Pacific/Honolulu")
  tab.visit("/")
  tab.set_frame_rate(10)
  choose_beach(tab, "Tide of 2027-02-28")
  tide = tides.level_for(time.Date.of(2027, 2, 28) else panic("no such day"))
  plan = solver.solve(Game(tide.beach)) else panic("no plan")
  spell(tab, plan.join(" "))
  wait_for_ending()
  tab.click("Choose a beach")
  expect chicks_on(tab, "Tide of 2027-02-28") == "3 chicks"
    and tab.is_visible("0 of 36 chicks hatched")
}

// Everyone gets the same tide, so no change to the code may alter it.
test "the tide of 2027-03-01 has the words and the layout that it always had" {
  set_time_limit(120s)
  tab = open_game()
  choose_beach(tab, "Tide of 2027-03-01")
  expect tab.texts(css(".word .letters")).join(" ")
    == "MUSIC MUSKET MUSTARD PLANKTON PLASTIC PLATEAU SALAMI SALT SANDAL"
  open_maker(tab)
  pieces = [
    ("The fox", 10, 8), ("The nest", 8, 11), ("Dune 1", 3, 1), ("Dune 2", 7, 1),
    ("Stone PLATE", 1, 1), ("Stone PLASTER", 5, 3), ("Stone MUSK", 10, 2), ("Stone PLANK", 2, 6),
    ("Stone SAND", 8, 14), ("Stone SALMON", 2, 10), ("Stone SALAD", 11, 15),
    ("Stone MUSTANG", 5, 14), ("Stone MUSSEL", 11, 11),
  ]
  expect tab.count(css(".handle")) == pieces.size
  for (piece, row, cell) in pieces { expect place_of(tab, piece) == "Row {row}, cell {cell}" }
  for (dune, reach) in [("Dune 1", "3 steps"), ("Dune 2", "2 steps")] {
    tab.focus(dune)
    expect tab.texts(css(".reach output")) == [reach]
  }

  tab.click("Back to the game")
  spell(tab, "MUSTARD PLANKTON PLATEAU PLATEAU")
  expect ending(tab) == "3 chicks hatched!"
}

test "Twin Dunes warns of its nearer dune, and is won in the other" {
  set_time_limit(120s)
  tab = open_game()
  choose_beach(tab, "Twin Dunes")
  expect tab.texts(css(".tip")) == ["Two dunes, but the nearer one is a trap."]
  expect tab.is_visible("0 words, par 4")
  spell(tab, "MUSTARD STAMPEDE LIMBO STATUS")
  expect ending(tab) == "3 chicks hatched!"
}
