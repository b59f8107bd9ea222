import test_tabs { BrowserTab, css }
import ../helpers { open_game, spell, steps, type_letters, typed }

with test_tabs

fn rehearsed(tab: BrowserTab) -> List<Text> { tab.texts(css(".rehearsed .letters")) }

test "each word shows which letters lure him, and that changes as he learns" {
  tab = open_game()
  expect tab.texts(css(".word .letters")) == ["CARPET", "PUFFIN", "WHISKER"]
  expect tab.texts(css(".word .lured")).join("") == "CARPPUFFWHISK"
  expect tab.texts(css(".route")) == ["CARP › eggs", "PUFF › eggs", "WHISK › eggs"]
  spell(tab, "PUFFIN")
  expect tab.texts(css(".word .lured")).join("") == "CARPUFFWHISK"
  expect tab.texts(css(".route")) == ["CARP › eggs", "eggs › PUFF › eggs", "WHISK › eggs"]
}

test "rehearsing a word doesn't play it" {
  tab = open_game()
  tab.click("Rehearse WHISKER")
  expect rehearsed(tab) == ["WHISKER"] and typed(tab) == "" and steps(tab) == "3"
  tab.hover(css("h1"))
  expect rehearsed(tab).is_empty()
  tab.focus("Rehearse PUFFIN")
  expect rehearsed(tab) == ["PUFFIN"]
}

test "typing rules words out and clears the rehearsal, until a word is pointed at again" {
  tab = open_game()
  tab.hover("Rehearse WHISKER")
  type_letters(tab, "C")
  expect tab.texts(css(".ruled-out .letters")) == ["PUFFIN", "WHISKER"]
  expect rehearsed(tab) == []
  tab.hover("Rehearse CARPET")
  expect rehearsed(tab) == ["CARPET"]
}
