import test_tabs { css, wait }
import time
import ./helpers {
  beach_name, choose_beach, ending, open_game, scene, spell, steps, take_hint, turns, type_letters,
  typed, wait_for_ending, wait_for_other_tabs,
}
import ./rules/game { Game }
import ./rules/solver
import ./rules/tides

with test_tabs

const first_visit = "First Flutter [] [] Your eggs 3"

test "a reload keeps the words, the letters, his guess and his scratches" {
  tab = open_game()
  spell(tab, "CARPET")
  type_letters(tab, "PU")
  tab.reload()
  expect scene(tab) == "First Flutter [CARPET] [PU] PUFF 7" and tab.is_visible("1 word, par 3")
  expect tab.name_of(css("#scene")).contains("from the fox, with 1 scratch. PUFF")
  spell(tab, "FFIN WHISKER")
  expect ending(tab) == "3 chicks hatched!"
}

test "Enter ends a word that was typed before the reload" {
  tab = open_game()
  type_letters(tab, "CARPET")
  tab.reload()
  tab.press(each("enter", "space"))
  tab.reload()
  expect scene(tab) == "First Flutter [CARPET] [] Your eggs 5"
}

test "a reload doesn't forgive a hint, but Start over does" {
  set_time_limit(120s)
  tab = open_game()
  spell(tab, "CARPET PUFFIN")
  take_hint(tab)
  tab.reload()
  tab.reload()
  spell(tab, "WHISKER")
  expect ending(tab) == "2 chicks hatched!"
  tab.click("Start over")
  tab.reload()
  expect scene(tab) == first_visit
  spell(tab, "CARPET PUFFIN WHISKER")
  expect ending(tab) == "3 chicks hatched!"
}

test "a reload doesn't forgive a stumble" {
  set_time_limit(120s)
  tab = open_game()
  choose_beach(tab, "Twin Dunes")
  spell(tab, "STAM")
  tab.reload()
  expect scene(tab) == "Twin Dunes [STAM unfinished: free move] [] Your eggs 3"
  spell(tab, "LIMBO STATUS")
  expect ending(tab) == "1 chick hatched!"
}

test "a chosen beach comes back, until the game on it is lost" {
  tab = open_game()
  choose_beach(tab, "The Old Fox")
  tab.reload()
  expect scene(tab) == "The Old Fox [] [] Your eggs 3"
  type_letters(tab, "CA")
  tab.reload()
  expect scene(tab) == "The Old Fox [] [CA] CARP 2"
  type_letters(tab, "ZZ")
  expect steps(tab) == "0"
  tab.reload()
  expect scene(tab) == first_visit
}

test "a game that Enter has won or lost doesn't come back" {
  (words, beach) = each(("CARPET PUFFIN WHISKER", "Once Bitten"), ("ZE", "First Flutter"))
  tab = open_game()
  spell(tab, words)
  tab.reload()
  expect beach_name(tab) == beach and turns(tab).is_empty() and typed(tab) == ""
}

test "yesterday's tide comes back under its own date, and can be finished" {
  set_time_limit(120s)
  tide = tides.level_for(time.Date.of(2027, 3, 1) else panic("no such day"))
  letter = tide.beach.words[0][..1]
  tab = open_game()
  choose_beach(tab, "Tide of 2027-03-01")
  type_letters(tab, letter)
  before = scene(tab)
  tab.close()
  wait(24h)

  later = open_game()
  expect scene(later) == before
  expect beach_name(later) == "Tide of 2027-03-01" and typed(later) == letter
  later.click("Beaches")
  expect later.attribute(css(".tide button"), "aria-label") == "Play Tide of 2027-03-02"
  later.click("Close")

  var game = Game(tide.beach)
  game.type_letter(letter[0])
  plan = solver.solve(game) else panic("no plan")
  spell(later, plan.join(" ")[1..])
  expect later.stored(:local, "progress")?.contains(`{"Tide of 2027-03-01":`) == true
}

test "a new tab opens with the latest game, and no tab changes another's" {
  set_time_limit(120s)
  first = open_game()
  type_letters(first, "CAR")
  second = open_game()
  expect scene(second) == "First Flutter [] [CAR] CARP 6"
  choose_beach(second, "Once Bitten")
  type_letters(second, "MO")
  wait_for_other_tabs()
  expect scene(first) == "First Flutter [] [CAR] CARP 6"
  expect scene(open_game()) == "Once Bitten [] [MO] MONK 5"
}

test "two tabs can take turns at their own games, and one's end leaves the other's alone" {
  set_time_limit(120s)
  (first, second) = (open_game(), open_game())
  for i in 0..3 {
    type_letters(first, "CAR"[i..i + 1])
    type_letters(second, "ZEB"[i..i + 1])
  }

  wait_for_other_tabs()
  expect scene(first) == "First Flutter [] [CAR] CARP 6" and steps(second) == "0"
  expect scene(open_game()) == first_visit
  spell(first, "PET")
  second.reload()
  expect scene(second) == "First Flutter [CARPET] [] Your eggs 5"
}

test "each thing that the player does makes that tab's game the one that's kept" {
  set_time_limit(180s)
  (first, second) = (open_game(), open_game())
  type_letters(first, "CAR")
  for deed in ["letter", "hint", "same beach", "enter", "start over"] {
    choose_beach(second, "Once Bitten")
    match deed {
      "letter" => type_letters(first, "P")
      "hint" => take_hint(first)
      "same beach" => choose_beach(first, "First Flutter")
      "enter" => first.press("enter")
      else => first.click("Start over")
    }

    second.reload()
    expect beach_name(second) == "First Flutter" and scene(second) == scene(first)
  }
}

test "opening a tab, or looking around in one, changes nothing that's kept" {
  set_time_limit(120s)
  idle = open_game()
  expect idle.stored_keys(:local).is_empty()
  busy = open_game()
  type_letters(busy, "CAR")
  open_game().close()
  for key in ["enter", "backspace", "escape"] { idle.press(key) }
  for control in ["Rehearse PUFFIN", "Beaches", "Close", "Mute"] { idle.click(control) }
  idle.close()
  busy.reload()
  expect scene(busy) == "First Flutter [] [CAR] CARP 6"
}

test "a damaged game is ignored, and the best results are untouched" {
  set_time_limit(120s)
  (part, damage) = each(("}", ""), ("MO", "mo"), ("Once Bitten", "Twice Shy"))
  tab = open_game()
  spell(tab, "CARPET PUFFIN WHISKER")
  wait_for_ending()
  tab.click("Next beach")
  type_letters(tab, "MO")
  text = tab.stored(:local, storage_key) else panic("nothing was kept")
  tab.store(:local, storage_key, text.replace(part, damage))
  expect typed(tab) == "MO"
  tab.reload()
  expect scene(tab) == "Once Bitten [] [] Your eggs 4"
  tab.click("Beaches")
  expect tab.attribute("Play First Flutter", "aria-description") == "3 chicks"
}

test "if the browser stops saving, the game plays on, and no earlier moment of it comes back" {
  set_time_limit(120s)
  tab = open_game()
  spell(tab, "CARPET")
  tab.set_storage_full(true)
  spell(tab, "PUFFIN")
  expect scene(open_game()) == first_visit
  spell(tab, "WHISKER")
  expect ending(tab) == "3 chicks hatched!"
}
