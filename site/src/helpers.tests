// What the page tests share.
import test_tabs { BrowserTab, css, open_tab }

// Few frames are enough for most tests, and make them much quicker.
pub fn open_game() -> BrowserTab {
  tab = open_tab("/")
  tab.set_frame_rate(10)
  tab
}

pub fn type_letters(tab: BrowserTab, letters: Str) {
  for letter in letters.lower_ascii().chars { tab.press("{letter}") }
}

// Types each of these words, and presses Enter after it.
pub fn spell(tab: BrowserTab, words: Str) {
  for word in words.words() {
    type_letters(tab, word)
    tab.press("enter")
  }
}

pub fn typed(tab: BrowserTab) -> Text { tab.texts(css(".tiles span")).join("") }

pub fn guess(tab: BrowserTab) -> Text { tab.texts(css(".guess strong")).join("") }

pub fn steps(tab: BrowserTab) -> Text { tab.texts(css(".steps strong")).join("") }

pub fn turns(tab: BrowserTab) -> List<Text> { tab.texts(css(".turns li")) }

pub fn choose_beach(tab: BrowserTab, name: Str) {
  tab.click("Beaches")
  tab.click("Play {name}")
}

pub fn beach_name(tab: BrowserTab) -> Text { tab.texts(css(".beach")).join("") }
