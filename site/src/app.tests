import test_tabs { BrowserTab, css, wait }
import ./helpers {
  ending, guess, open_game, spell, steps, take_hint, turns, type_letters, typed, wait_for_ending,
  wait_for_hint, wait_for_other_tabs, words_and_par,
}

with test_tabs

test "the guess and the distance follow each letter of CARPET" {
  tab = open_game()
  var seen: List<Text> = ["{guess(tab)} {steps(tab)}"]
  for letter in "CARPET".chars {
    type_letters(tab, "{letter}")
    seen.push("{guess(tab)} {steps(tab)}")
  }

  expect seen
    == ["Your eggs 3", "CARP 4", "CARP 5", "CARP 6", "CARP 7", "Your eggs 6", "Your eggs 5"]
  expect tab.texts(css(".tiles .lured")).join("") == "CARP"
  expect tab.is_visible("Press Enter to finish.")
  tab.press("space")
  expect typed(tab) == "" and steps(tab) == "5" and turns(tab) == ["CARPET"]
  expect tab.is_visible("1 word, par 3")
}

test "README.md's example wins First Flutter, by the steps that it shows" {
  tab = open_game()
  var seen = List<Text>()
  for word in ["CARPET", "PUFFIN", "WHISKER"] {
    var distances = List<Text>()
    for letter in word.chars {
      type_letters(tab, "{letter}")
      distances.push(steps(tab))
    }

    tab.press("enter")
    seen.push(distances.join(", "))
  }

  expect seen == ["4, 5, 6, 7, 6, 5", "6, 7, 8, 9, 8, 7", "8, 9, 10, 10, 11, 10, 9"]
  expect ending(tab) == "3 chicks hatched!" and words_and_par(tab) == "3 words, par 3"
}

test "letters can't be taken back" {
  tab = open_game()
  type_letters(tab, "CAR")
  tab.press(each("backspace", "delete"))
  expect typed(tab) == "CAR" and steps(tab) == "6"
  expect tab.is_visible("Letters can't be taken back.")
  wait(2s)
  expect tab.is_visible("Keep going.")
}

fn expect_still_at_car(tab: BrowserTab) {
  expect typed(tab) == "CAR"
    and guess(tab) == "CARP"
    and steps(tab) == "6"
    and turns(tab).is_empty()
}

test "no other key, control or passing event drops a letter or ends the word" {
  set_time_limit(120s)
  tab = open_game()
  type_letters(tab, "CAR")
  for key in ["escape", "ctrl+z", "meta+z", "ctrl+backspace", "shift+delete", "left", "home"] {
    tab.press(key)
    expect_still_at_car(tab)
  }

  controls = [
    css("#scene"),
    "Rehearse PUFFIN",
    "Rehearse CARPET",
    "Hint",
    "Mute",
    "Beaches",
    "Close",
    css("header button[aria-label='How to play']"),
    "Back to the beach",
  ]
  for control in controls {
    tab.click(control)

    // Hint is the slowest of these to act.
    wait_for_hint()
    expect_still_at_car(tab)
  }

  tab.resize(700, 900)
  tab.hide()
  wait(10m)
  tab.show()
  expect_still_at_car(tab)

  // A win in another tab changes which beach a visit would begin at.
  spell(open_game(), "CARPET PUFFIN WHISKER")
  wait_for_other_tabs()
  expect_still_at_car(tab)
  spell(tab, "PET")
  expect turns(tab) == ["CARPET"]
}

test "an unfinished word and an unlisted one each give a free move" {
  tab = open_game()
  spell(tab, "WHISKER CARP")
  expect steps(tab) == "5" and tab.is_visible("That gave him a free move. Try another word.")
  type_letters(tab, "PUFT")
  expect tab.is_visible("That's not on your list. Enter gives it up.")
  tab.press("enter")
  expect steps(tab) == "4"
  expect turns(tab) == ["WHISKER", "CARP unfinished: free move", "PUFT unlisted: free move"]
}

test "shortcuts, digits, a held key and a spare Enter cost nothing" {
  tab = open_game()
  for key in ["enter", "ctrl+c", "alt+p", "7", "é", "shift+c"] { tab.press(key) }
  tab.key_down("a")
  tab.key_repeat("a")
  tab.key_up("a")
  expect typed(tab) == "CA" and steps(tab) == "5" and turns(tab).is_empty()
}

test "after a click on Start over, Enter still finishes words" {
  tab = open_game()
  spell(tab, "PUFFIN")
  type_letters(tab, "WH")
  tab.click("Start over")
  expect typed(tab) == "" and steps(tab) == "3" and turns(tab).is_empty()
  spell(tab, "CARPET")
  expect turns(tab) == ["CARPET"]
}

test "Enter on a button presses the button, and doesn't end the word" {
  tab = open_game()
  type_letters(tab, "CA")
  tab.press_in("Start over", "enter")
  expect steps(tab) == "3" and turns(tab).is_empty()
  spell(tab, "CARPET")
  expect turns(tab) == ["CARPET"]
}

test "Enter gives a word up when a hint that was asked for by keyboard says so" {
  tab = open_game()
  spell(tab, "WHISKER")
  type_letters(tab, "Z")
  tab.focus("Hint")
  tab.key_down("enter")
  wait_for_hint()
  expect tab.has_text(css(".hint"), "Give this word up with Enter.")

  // The Enter that pressed the button mustn't also end the word.
  tab.key_repeat("enter")
  tab.key_up("enter")
  expect typed(tab) == "Z"
  tab.press("enter")
  expect turns(tab) == ["WHISKER", "Z unlisted: free move"]
}

test "wherever Tab leads, Escape or a click on the beach lets Enter end the word again" {
  set_time_limit(180s)
  uses_mouse = each(false, true)
  tab = open_game()
  for tabs in 1..=tab.texts(css("button")).size {
    type_letters(tab, "CARPET")
    for _ in 0..tabs { tab.press("tab") }
    expect tab.count(css("button:focus")) == 1
    if uses_mouse { tab.click(css("#scene")) } else { tab.press("escape") }
    tab.press("enter")
    expect turns(tab) == ["CARPET"]
    tab.click("Start over")
  }
}

test "a hint lasts for one word, and costs the third chick until the next attempt" {
  tab = open_game()
  spell(tab, "CARPET PUFFIN")
  take_hint(tab)
  expect tab.texts(css(".hint")) == ["WHISKER will finish the job."]
  spell(tab, "WHISKER")
  wait_for_ending()
  expect tab.count(css(".hint")) == 0 and tab.is_visible("2 chicks hatched!")
  expect tab.is_disabled("Hint")
  tab.click("Start over")
  spell(tab, "CARPET PUFFIN WHISKER")
  wait_for_ending()
  expect tab.is_visible("3 chicks hatched!")
}

test "a hint stays while its word is being typed, and goes with a letter that rules it out" {
  tab = open_game()
  spell(tab, "CARPET PUFFIN")
  take_hint(tab)
  type_letters(tab, "WHI")
  expect tab.texts(css(".hint")) == ["WHISKER will finish the job."]
  type_letters(tab, "Z")
  expect tab.texts(css(".hint")) == []
}

test "a hint to give a word up goes once that would lose the game" {
  tab = open_game()
  spell(tab, "WHISKER")
  type_letters(tab, "Z")
  take_hint(tab)
  expect tab.has_text(css(".hint"), "There's still a way after that.")
  type_letters(tab, "ZZZZ")
  expect steps(tab) == "1" and tab.texts(css(".hint")) == []
}

test "a hint that's still being thought of isn't charged to the next attempt" {
  set_time_limit(120s)
  tab = open_game()
  tab.click("Hint")
  expect tab.is_visible("Thinking…")
  tab.click("Start over")
  wait_for_hint()
  expect tab.count(css(".hint")) == 0
  spell(tab, "CARPET PUFFIN WHISKER")
  wait_for_ending()
  expect tab.is_visible("3 chicks hatched!")
}

test "muting is remembered" {
  tab = open_game()
  expect tab.attribute("Mute", "aria-pressed") == "false"
  tab.click("Mute")
  tab.reload()
  expect tab.attribute("Mute", "aria-pressed") == "true"
}

test "keys don't reach the fox while the rules are open" {
  tab = open_game()
  tab.click(css("header button[aria-label='How to play']"))
  type_letters(tab, "ZZZ")
  tab.click("Back to the beach")
  spell(tab, "CARPET")
  expect turns(tab) == ["CARPET"]
}

test "the page survives random clicks, keys and reloads" {
  set_time_limit(180s)
  open_game().run_random_steps(60)
}
