import test_tabs { BrowserTab, css, wait }
import ../helpers {
  choose_beach, guess, open_game, spell, steps, take_hint, turns, type_letters, typed,
  wait_for_ending,
}

with test_tabs

fn feats_done(tab: BrowserTab) -> List<Text> { tab.texts(css(".ending .done")) }

test "a clean win in par hatches all three chicks" {
  tab = open_game()
  spell(tab, "CARPET PUFFIN WHISKER")
  expect tab.is_visible("He's lost in the dunes. Your eggs are safe!")
    and guess(tab) == "He gives up"
  wait_for_ending()
  expect tab.is_visible("3 chicks hatched!") and feats_done(tab).size == 3
}

test "a win with a stumble, over par, hatches one chick" {
  tab = open_game()
  spell(tab, "WHISKER Z CARPET PUFFIN WHISKER WHISKER")
  wait_for_ending()
  expect tab.is_visible("1 chick hatched!")
  expect feats_done(tab) == ["Done: Lead the fox into the dunes"]
}

test "a win with a stumble hatches one chick, even in fewer words than par" {
  set_time_limit(120s)
  is_helped = each(false, true)
  tab = open_game()
  choose_beach(tab, "Twin Dunes")
  if is_helped { take_hint(tab) }
  spell(tab, "STAM LIMBO STATUS")
  wait_for_ending()
  expect tab.is_visible("1 chick hatched!")
  expect tab.texts(css(".ending li")) == [
    "Done: Lead the fox into the dunes",
    "Missed: Give him no free moves",
    "Missed: Do it in 4 words, with no free move or hint",
  ]
  tab.click("Beaches")
  expect tab.attribute("Play Twin Dunes", "aria-description") == "1 chick"
  tab.click("Close")

  tab.click("Start over")
  spell(tab, "MUSTARD STAMPEDE LIMBO STATUS")
  wait_for_ending()
  expect tab.is_visible("3 chicks hatched!") and feats_done(tab).size == 3
}

test "two chicks that a stumble earned under the old rule are kept" {
  set_time_limit(120s)
  tab = open_game()
  tab.store(:local, "progress", `{"best":{"Sherbet Sands":2}}`)
  tab.reload()
  choose_beach(tab, "Sherbet Sands")
  spell(tab, "HARPY SHERBET SHELF SHERRY")
  wait_for_ending()
  expect tab.is_visible("1 chick hatched!")
  expect tab.has_text(css(".ending"), "Do it in 5 words, with no free move or hint")
  tab.click("Copy result")
  expect test_tabs.becomes_true(2s, () => tab.is_visible("Copied."))
  expect tab.copied() == "The Broken Wing Trick: Sherbet Sands\n🐣🥚🥚 4 words, par 5"
  tab.click("Beaches")
  expect tab.attribute("Play Sherbet Sands", "aria-description") == "2 chicks"
}

test "a clean win over par misses only the chick for par" {
  tab = open_game()
  spell(tab, "CARPET CARPET PUFFIN WHISKER")
  wait_for_ending()
  expect tab.is_visible("2 chicks hatched!")
  expect feats_done(tab) == ["Done: Lead the fox into the dunes", "Done: Give him no free moves"]
}

test "the rest of a fatal word doesn't start a new game, but a later Enter does" {
  tab = open_game()
  spell(tab, "ZEBRA")
  expect typed(tab) == "ZEB" and steps(tab) == "0"
  wait_for_ending()
  expect tab.is_visible("He found the nest")
  type_letters(tab, "CA")
  tab.press("enter")
  expect typed(tab) == "" and steps(tab) == "3" and tab.is_visible("Rehearse CARPET")
  spell(tab, "CARPET")
  expect turns(tab) == ["CARPET"]
}

test "a loss by a free move says so" {
  tab = open_game()
  spell(tab, "ZE")
  wait_for_ending()
  expect tab.has_text(css(".ending"), "his free move took him all the way")
}

test "starting over during the pause leaves no ending to turn up later" {
  tab = open_game()
  spell(tab, "ZEBRA")
  tab.click("Start over")
  wait(3s)
  expect tab.count(css(".ending")) == 0 and steps(tab) == "3"
}

test "the result can be copied for a friend, without the words" {
  tab = open_game()
  spell(tab, "CARPET CARPET PUFFIN WHISKER")
  wait_for_ending()
  tab.click("Copy result")
  expect test_tabs.becomes_true(2s, () => tab.is_visible("Copied."))
  expect tab.copied() == "The Broken Wing Trick: First Flutter\n🐣🐣🥚 4 words, par 3"
}
