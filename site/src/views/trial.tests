import test_tabs { BrowserTab, TestColor, css, wait }
import ../helpers {
  choose_beach, choose_made, ending, head_start, link_to, made_beaches, maker_layout, open_game,
  open_link, open_maker, open_phone, open_with_saved, place_of, press_keys, ruling, scene, shows,
  spell, steps, tab_to, take_hint, tap_keys, turns, type_letters, wait_for_hint, wait_for_par,
  wait_out_double_tap, words_and_par,
}
import ../rules/helpers as rules { flutter_design, slowest_design }

with test_tabs

fn open_maker_on_first_visit() -> BrowserTab {
  tab = open_game()
  open_maker(tab)
  tab
}

fn make_head_start(tab: BrowserTab) {
  tab.press_in("The fox", "right")
  tab.type("Name", "Head Start")
}

fn try_it(tab: BrowserTab) {
  wait_for_par()
  tab.click("Try it")
}

fn try_head_start() -> BrowserTab {
  tab = open_maker_on_first_visit()
  make_head_start(tab)
  try_it(tab)
  tab
}

fn back_to_maker(tab: BrowserTab) { tab.click(css("header button", text: "Back to the maker")) }

fn expect_fresh_trial(tab: BrowserTab) {
  expect scene(tab) == "Trial: Head Start [] [] Your eggs 4"
  expect words_and_par(tab) == "0 words, par 2"
}

fn expect_it_works(tab: BrowserTab, count: Str) {
  expect ending(tab) == "It works" and tab.texts(css(".ending p")) == [count]
  expect tab.texts(css(".ending button")) == ["Try again", "Back to the maker"]
  expect not tab.has_text(css("main"), "chick")
}

fn expect_head_start_in_maker(tab: BrowserTab) {
  expect place_of(tab, "The fox") == "Row 7, cell 7"
  expect tab.value("Name") == "Head Start" and ruling(tab) == "Par 2"
}

fn expect_nothing_made_or_hatched(tab: BrowserTab) {
  expect made_beaches(tab).is_empty()
  tab.click("Beaches")
  expect tab.is_visible("0 of 36 chicks hatched") and tab.stored_keys(:local).is_empty()
}

test "a trial that's won says so, and leaves nothing behind" {
  set_time_limit(120s)
  tab = try_head_start()
  expect_fresh_trial(tab)
  spell(tab, "CARPET")
  type_letters(tab, "WH")
  expect scene(tab) == "Trial: Head Start [CARPET] [WH] WHISK 8"
  expect words_and_par(tab) == "1 word, par 2"
  spell(tab, "ISKER")
  expect_it_works(tab, "2 words, par 2")
  tab.click(css(".ending button", text: "Back to the maker"))
  expect_head_start_in_maker(tab)
  tab.click("Back to the game")
  expect_nothing_made_or_hatched(tab)
}

test "a trial can be begun, won and left by keys alone, and leaves nothing behind" {
  set_time_limit(180s)
  tab = open_game()
  for control in ["Beaches", "Make a beach"] {
    tab_to(tab, control)
    tab.press("enter")
  }

  tab_to(tab, "The fox")
  tab.press("right")
  expect ruling(tab) == "Par 2"
  tab_to(tab, "Name")
  press_keys(tab, "shift+h e a d space shift+s t a r t tab tab enter")
  expect_fresh_trial(tab)
  expect tab.is_focused(css("#game"))
  press_keys(tab, "c a r p e t enter w h")
  expect scene(tab) == "Trial: Head Start [CARPET] [WH] WHISK 8"
  expect words_and_par(tab) == "1 word, par 2"
  spell(tab, "ISKER")
  expect_it_works(tab, "2 words, par 2")
  press_keys(tab, "tab enter")
  expect_head_start_in_maker(tab)
  press_keys(tab, "tab enter")
  expect_nothing_made_or_hatched(tab)
}

test "a trial can be begun, won and left by touch, and leaves nothing behind" {
  set_time_limit(180s)
  tab = open_phone(390, 800)
  for control in ["Beaches", "Make a beach"] { tab.tap(control) }
  wait_out_double_tap()
  for control in ["The fox", "Move right"] { tab.tap(control) }
  tab.type("Name", "Head Start")
  wait_for_par()
  tab.tap("Try it")
  expect_fresh_trial(tab)
  tap_keys(tab, "C A R P E T Enter W H")
  expect scene(tab) == "Trial: Head Start [CARPET] [WH] WHISK 8"
  expect words_and_par(tab) == "1 word, par 2"
  tap_keys(tab, "I S K E R Enter")
  expect_it_works(tab, "2 words, par 2")
  tab.tap(css(".ending button", text: "Back to the maker"))
  expect_head_start_in_maker(tab)
  tab.tap("Back to the game")
  expect_nothing_made_or_hatched(tab)
}

// The nest's center is at (260, 476), and its eggs are the only pale blue things near it.
test "no egg hatches in the picture, and a win over par can be tried again" {
  set_time_limit(120s)
  tab = try_head_start()
  spell(tab, "CARPET PUFFIN WHISKER")
  expect_it_works(tab, "3 words, par 2")
  wait(3s)
  for (x, y) in [(256.0, 465.0), (243.0, 478.0), (271.0, 478.0)] {
    expect shows(tab, TestColor { r: 223, g: 240, b: 232 }, x, y, length: 6)
  }

  tab.click("Try again")
  expect_fresh_trial(tab)
}

test "a trial gives a beach no best result, and doesn't better the one that it has" {
  set_time_limit(180s)
  tab = try_head_start()
  spell(tab, "CARPET WHISKER")
  back_to_maker(tab)
  tab.click("Save")
  tab.click("Back to the game")
  expect made_beaches(tab) == ["Head Start Par 2, 0 chicks"]
  choose_made(tab, 1)
  spell(tab, "CARPET PUFFIN WHISKER")
  expect ending(tab) == "2 chicks hatched!"
  open_maker(tab)
  try_it(tab)
  expect_fresh_trial(tab)
  expect tab.count(css(".ending")) == 0
  spell(tab, "CARPET WHISKER")
  expect_it_works(tab, "2 words, par 2")
  back_to_maker(tab)
  tab.click("Back to the game")
  expect ending(tab) == "2 chicks hatched!" and made_beaches(tab) == ["Head Start Par 2, 2 chicks"]
}

test "a trial that's lost can be tried again, and each Try it begins afresh" {
  set_time_limit(120s)
  tab = open_maker_on_first_visit()
  try_it(tab)
  type_letters(tab, "ZZZ")
  expect ending(tab) == "He found the nest"
  expect tab.has_text(css(".ending"), "Rehearse a word before you type it")
  expect tab.texts(css(".ending button")) == ["Try again", "Back to the maker"]
  tab.click("Try again")
  expect scene(tab) == "Trial: First Flutter [] [] Your eggs 3"
  expect words_and_par(tab) == "0 words, par 3"
  type_letters(tab, "CAR")
  back_to_maker(tab)
  tab.focus("The fox")
  press_keys(tab, "left left")
  try_it(tab)
  expect scene(tab) == "Trial: First Flutter [] [] Your eggs 2"
  expect words_and_par(tab) == "0 words, par 4"
  expect tab.stored_keys(:local).is_empty()
}

test "a trial has hints, free moves and Start over, and no Backspace" {
  tab = try_head_start()
  expect_fresh_trial(tab)
  expect not tab.is_visible("Beaches")
  take_hint(tab)
  expect tab.has_text(css(".hint"), "You're 2 words from safety.")
  press_keys(tab, "c a backspace")
  expect scene(tab) == "Trial: Head Start [] [CA] CARP 6"
  expect words_and_par(tab) == "0 words, par 2"
  tab.press("enter")
  expect steps(tab) == "3" and turns(tab) == ["CA unfinished: free move"]
  expect tab.name_of(css("#scene")).contains("with 1 scratch. PUFF")
  tab.click("Start over")
  expect_fresh_trial(tab)
  expect tab.name_of(css("#scene")).contains("with 0 scratches. PUFF")
  tab.hover("Rehearse CARPET")
  expect tab.texts(css(".rehearsed .letters")) == ["CARPET"]
}

test "Try it is available just when Save is" {
  tab = open_maker_on_first_visit()
  expect ruling(tab) == "Par 3" and tab.is_enabled("Try it")
  tab.type("Name", " ")
  expect ruling(tab) == "A beach needs a name of 1 to 24 characters." and tab.is_disabled("Try it")
  make_head_start(tab)
  expect tab.is_visible("Working out par…") and tab.is_disabled("Try it")
  expect ruling(tab) == "Par 2" and tab.is_enabled("Try it")
  tab.focus("The fox")
  press_keys(tab, "right right right right right")
  expect ruling(tab) == "The fox is in the dunes." and tab.is_disabled("Try it")
}

test "a trial doesn't come back after a reload" {
  tab = try_head_start()
  type_letters(tab, "CA")
  expect tab.stored_keys(:local).is_empty()
  tab.reload()
  expect scene(tab) == "First Flutter [] [] Your eggs 3" and tab.is_visible("0 words, par 3")
  expect tab.texts(css("h1")) == ["The Broken Wing Trick"] and made_beaches(tab).is_empty()
}

// A trial's beach has its dunes sorted and its name trimmed, and the maker's mustn't.
test "the maker comes back just as it was left" {
  set_time_limit(120s)
  tab = open_maker_on_first_visit()
  tab.click("Add a dune")
  press_keys(tab, "left left up")
  tab.type("Name", " Two  Dunes ")
  (before, tools, par) = (maker_layout(tab), tab.texts(css(".piece, .picker")), ruling(tab))
  expect tab.count(css(".handle")) == 7
  tab.click("Save")
  try_it(tab)
  type_letters(tab, "CAR")
  expect tab.texts(css("h1")) == ["Trial: Two Dunes"] and not tab.is_visible("Save")
  back_to_maker(tab)
  expect maker_layout(tab) == before and tab.texts(css(".piece, .picker")) == tools
  expect tab.value("Name") == " Two  Dunes "
  expect tab.texts(css(".ruling")) == [par] and tab.is_visible("Copy link to Two Dunes")
}

test "the game waits through a trial, with its letters and its hint" {
  set_time_limit(120s)
  tab = open_game()
  spell(tab, "CARPET")
  type_letters(tab, "PU")
  take_hint(tab)
  (hint, kept) = (tab.texts(css(".hint")), tab.stored(:local, "game"))
  expect hint.size == 1 and kept is not none
  open_maker(tab)
  make_head_start(tab)
  for words in ["CARPET WHISKER", "ZZZZ", "CA"] {
    try_it(tab)
    expect_fresh_trial(tab)
    expect tab.count(css(".hint")) == 0
    tab.click("Start over")
    spell(tab, words)
    back_to_maker(tab)
    expect tab.stored(:local, "game") == kept and tab.stored_keys(:local) == ["game"]
  }

  tab.click("Back to the game")
  expect scene(tab) == "First Flutter [CARPET] [PU] PUFF 7" and tab.texts(css(".hint")) == hint
  spell(tab, "FFIN WHISKER")
  expect ending(tab) == "2 chicks hatched!"
}

test "a hint to start over waits through a trial that's lost by a stumble" {
  set_time_limit(120s)
  advice = "No 6 words from your list can lead him off from here. Try starting over."
  tab = open_game()
  choose_beach(tab, "The Old Fox")
  spell(tab, "CARAT CARAT")
  take_hint(tab)
  expect tab.texts(css(".hint")) == [advice]
  open_maker(tab)
  try_it(tab)
  expect tab.texts(css(".tip"))
    == ["This beach was made by hand. Keep fooling him until a word leaves him in the dunes."]
  type_letters(tab, "ZZ")
  expect tab.texts(css(".steps")) == ["1 step from the nest"]
  tab.press("enter")
  expect ending(tab) == "He found the nest"
  expect tab.texts(css(".ending p"))
    == ["You stumbled over that word, and his free move took him all the way."]
  expect tab.texts(css(".ending button")) == ["Try again", "Back to the maker"]
  back_to_maker(tab)
  tab.click("Back to the game")
  expect scene(tab) == "The Old Fox [CARAT, CARAT] [] Your eggs 5"
  expect tab.texts(css(".hint")) == [advice]
}

test "a trial's hint costs the game nothing, even one that's still being thought of" {
  set_time_limit(120s)
  pause = each(0ms, 200ms)
  tab = try_head_start()
  tab.click("Hint")
  wait(pause)
  expect tab.is_visible("Thinking…") == (pause == 0ms)
  tab.press("backspace")
  back_to_maker(tab)
  wait_for_hint()
  tab.click("Back to the game")
  expect tab.count(css(".hint")) == 0 and tab.is_visible("Type one of your words.")
  spell(tab, "CARPET PUFFIN WHISKER")
  expect ending(tab) == "3 chicks hatched!"
}

test "on a phone, a trial opens with its heading, the way back and the beach in sight" {
  set_time_limit(120s)
  (width, height) = each((320, 480), (390, 800), (568, 280))
  tab = open_phone(width, height)
  open_maker(tab)
  tab.type("Name", "W".repeat(24))
  try_it(tab)
  expect not tab.overflows_horizontally(css("html"))
  for part in [css("h1"), "Back to the maker", css(".stage")] {
    box = tab.bounding_box(part)
    expect box.y >= 0.0 and box.y + box.height <= F64(height)
  }

  // A long name is cut short, and this leaves room for the word before it.
  expect tab.has_text(css("h1"), "Trial: W") and tab.bounding_box(css("h1")).width > 80.0
}

test "a link leaves a trial alone until Play, which makes no game of it" {
  set_time_limit(120s)
  link = link_to(head_start())
  tab = try_head_start()
  spell(tab, "CARPET")
  open_link(tab, link)
  tab.click("Not now")
  expect scene(tab) == "Trial: Head Start [CARPET] [] Your eggs 6"
  expect words_and_par(tab) == "1 word, par 2"
  open_link(tab, link)
  tab.click("Play")
  expect scene(tab) == "Head Start [] [] Your eggs 4" and not tab.is_visible("Back to the maker")
  spell(tab, "CARPET")
  tab.reload()
  spell(tab, "WHISKER")
  expect ending(tab) == "3 chicks hatched!"
}

test "a game that's waiting on a link's own beach carries on, under the link's name" {
  set_time_limit(120s)
  tab = open_with_saved([head_start()])
  choose_made(tab, 1)
  type_letters(tab, "CA")
  open_maker(tab)
  tab.press_in("The fox", "left")
  try_it(tab)
  spell(tab, "CARPET PUFFIN")
  wait(1s)
  open_link(tab, link_to(flutter_design("Sent Back", 1)))
  tab.click("Play")
  wait(300ms)
  expect scene(tab) == "Sent Back [] [CA] CARP 6"
}

test "a trial leaves the game that another tab is keeping" {
  set_time_limit(120s)
  (maker, player) = (try_head_start(), open_game())
  for letter in ["C", "A", "R"] {
    type_letters(player, letter)
    type_letters(maker, "Z")
  }

  maker.click("Start over")
  back_to_maker(maker)
  try_it(maker)
  maker.reload()
  expect scene(maker) == "First Flutter [] [CAR] CARP 6"
}

test "the largest beach can be tried" {
  set_time_limit(180s)
  tab = open_with_saved([slowest_design()])
  choose_made(tab, 1)
  spell(tab, "BARNYARD")
  (played, before) = (turns(tab), steps(tab))
  open_maker(tab)
  try_it(tab)
  take_hint(tab)
  expect tab.has_text(css(".hint"), "You're 6 words from safety.")
  spell(tab, "BARNYARD")
  expect turns(tab) == played and steps(tab) == before and tab.is_visible("1 word, par 6")
}

test "a double click on Back to the maker doesn't go on to drop the beach" {
  tab = try_head_start()
  button = tab.bounding_box("Back to the maker")
  tab.point_at("Back to the maker", button.width - 10.0, button.height / 2.0)
  tab.double_click("Back to the maker")
  expect_head_start_in_maker(tab)
}
