import test_tabs { BrowserTab, css, open_tab }
import ./helpers {
  beach_name, choose_beach, choose_made, copy_link, ending, head_start, link_to, made_beaches,
  open_game, open_link, open_list, open_maker, open_with_saved, path_of, place_of, press_keys,
  ruling, scene, spell, type_letters, wait_for_clipboard, wait_for_frames, wait_for_par,
}
import ./rules/helpers as rules { flutter_design, slowest_design }
import ./rules/levels { levels }

with test_tabs

const once_bitten_mo = "Once Bitten [] [MO] MONK 5"

fn open_friend() -> BrowserTab {
  tab = open_tab("/", browser: "friend")
  tab.set_frame_rate(10)
  choose_beach(tab, "Once Bitten")
  type_letters(tab, "MO")
  tab
}

fn link_copied_from(design: Design) -> Text {
  tab = open_with_saved([design])
  open_list(tab)
  link = copy_link(tab, design.name)
  tab.close()
  link
}

fn offered(tab: BrowserTab) -> List<Text> {
  tab.texts(css(".beach-dialog h2, .beach-dialog h2 + p"))
}

fn all_that_is_kept(tab: BrowserTab) -> List<Text?> {
  tab.stored_keys(:local).map(key => tab.stored(:local, key))
}

fn expect_head_start_result(tab: BrowserTab, link: Str) {
  expect ending(tab) == "3 chicks hatched!"
  tab.click("Copy result")
  wait_for_clipboard()
  result = tab.copied() else panic("nothing was copied")
  [title, score, address] = result.lines() else panic("it isn't three lines")
  expect title == "The Broken Wing Trick: Head Start" and score == "🐣🐣🐣 2 words, par 2"
  expect path_of(address) == link
}

test "a link changes nothing until Play, and a reload doesn't ask again" {
  set_time_limit(180s)
  link = link_copied_from(head_start())
  tab = open_friend()
  before = all_that_is_kept(tab)
  open_link(tab, link)
  expect offered(tab) == ["Head Start", "Par 2"]
  type_letters(tab, "ZZ")
  tab.click("Not now")
  expect scene(tab) == once_bitten_mo and offered(tab).is_empty()
  tab.reload()
  expect scene(tab) == once_bitten_mo and tab.count(css(".beach-dialog")) == 0
  expect made_beaches(tab).is_empty() and all_that_is_kept(tab) == before

  open_link(tab, link)
  tab.click("Play")
  expect scene(tab) == "Head Start [] [] Your eggs 4"
  tab.reload()
  expect tab.count(css(".beach-dialog")) == 0
    and made_beaches(tab) == ["Head Start Par 2, 0 chicks"]
  spell(tab, "CARPET WHISKER")
  expect_head_start_result(tab, link)
}

test "a link opens in a new tab too, where the keys can answer it" {
  (key, expected) = each(
    ("escape", "First Flutter [CARPET] [] Your eggs 5"),
    ("enter", "Head Start [] [] Your eggs 4"),
  )
  type_letters(open_game(), "CARPET")
  tab = open_tab(link_to(head_start()))
  wait_for_par()
  expect offered(tab) == ["Head Start", "Par 2"]
  tab.press(key)
  tab.press("enter")
  expect scene(tab) == expected and tab.address() == "/"
}

test "a name comes through its link as plain text" {
  name = "<b>Ré & 100%?</b> #1"
  tab = open_friend()
  open_link(tab, link_copied_from(flutter_design(name, 0)))
  expect offered(tab) == [name, "Par 3"]
  tab.click("Play")
  expect beach_name(tab) == name and made_beaches(tab) == ["{name} Par 3, 0 chicks"]
}

test "a link that's cut off, or holds a beach that isn't playable, is refused" {
  set_time_limit(120s)
  whole = link_to(flutter_design("<b>Ré & 100%?</b> #1", 0))
  var zebra = head_start()
  zebra.sketch.stones[1].word = "ZEBRA"
  var too_hard = Design.of(levels[11])
  too_hard.sketch.words.retain(word => word != "CARAT")
  tab = open_friend()
  for (link, reason) in [
    (Text(whole[..whole.size / 2]), "That link can't be read."),
    (link_to(zebra), "One of its stones isn't in this game."),
    (link_to(too_hard), "It can't be won in 6 listed words or fewer."),
  ] {
    open_link(tab, link)
    expect tab.has_text(css(".toasts"), reason) and tab.address() == "/"
    expect scene(tab) == once_bitten_mo and made_beaches(tab).is_empty()
  }
}

test "a bad link in a new tab says so, and opens the game that was kept" {
  open_friend().close()
  tab = open_tab("/#beach-oops", browser: "friend")
  wait_for_frames()
  expect tab.has_text(css(".toasts"), "That link can't be read.") and scene(tab) == once_bitten_mo
}

test "a link brings back a beach that was removed, with its chicks" {
  set_time_limit(120s)
  tab = open_with_saved([head_start()])
  choose_made(tab, 1)
  spell(tab, "CARPET")
  open_list(tab)
  link = copy_link(tab, "Head Start")
  tab.click("Remove Head Start")
  tab.click(css(".confirm .danger"))
  tab.reload()
  expect scene(tab) == "Head Start [CARPET] [] Your eggs 6"
  spell(tab, "WHISKER")
  expect ending(tab) == "3 chicks hatched!" and made_beaches(tab).is_empty()
  open_link(tab, link)
  tab.click("Play")
  expect made_beaches(tab) == ["Head Start Par 2, 3 chicks"]
}

test "Play takes back no letter of a game on the link's own beach" {
  tab = open_with_saved([head_start()])
  choose_made(tab, 1)
  type_letters(tab, "CA")
  open_link(tab, link_to(head_start()))
  tab.click("Play")
  expect scene(tab) == "Head Start [] [CA] CARP 6"
}

test "a link leaves the maker's draft alone until Play, which drops it" {
  set_time_limit(120s)
  tab = open_game()
  type_letters(tab, "CAR")
  open_maker(tab)
  tab.focus("The fox")
  press_keys(tab, "left left")
  tab.type("Name", "Draft")
  open_link(tab, link_to(head_start()))
  tab.click("Not now")
  expect tab.value("Name") == "Draft" and place_of(tab, "The fox") == "Row 7, cell 4"
  expect ruling(tab) == "Par 4"

  open_link(tab, link_to(head_start()))
  tab.click("Play")
  type_letters(tab, "C")
  expect scene(tab) == "Head Start [] [C] CARP 5"
  expect made_beaches(tab) == ["Head Start Par 2, 0 chicks"]
  open_maker(tab)
  expect tab.value("Name") == "Head Start" and place_of(tab, "The fox") == "Row 7, cell 7"
}

test "a link's Play closes the dialog that was open, and the keys go to the game" {
  tab = open_game()
  tab.click(each("Beaches", "How to play"))
  expect tab.count(css("dialog")) == 1
  open_link(tab, link_to(head_start()))
  tab.click("Play")
  type_letters(tab, "C")
  expect tab.count(css("dialog")) == 0 and scene(tab) == "Head Start [] [C] CARP 5"
}

test "a link to a beach with its dune there twice is another beach, with its own result" {
  set_time_limit(120s)
  tab = open_game()
  open_link(tab, link_to(head_start()))
  tab.click("Play")
  spell(tab, "CARPET WHISKER")
  var doubled = head_start()
  doubled.sketch.dunes = doubled.sketch.dunes.repeat(2)
  open_link(tab, link_to(doubled))
  tab.click("Play")
  expect made_beaches(tab) == ["Head Start Par 2, 3 chicks", "Head Start Par 2, 0 chicks"]
}

test "a line break in a link's name is a space in the result that's copied" {
  link = link_to(flutter_design("Head\nStart", 1))
  tab = open_game()
  open_link(tab, link)
  tab.click("Play")
  spell(tab, "CARPET WHISKER")
  expect_head_start_result(tab, link)
}

test "if the browser won't save a link's beach, it says so, gives the link and plays on" {
  link = link_to(head_start())
  tab = open_game()
  tab.set_storage_full(true)
  open_link(tab, link)
  tab.click("Play")
  expect tab.is_visible("Not saved") and path_of(tab.value("Link to Head Start")) == link
  tab.click("Close")
  spell(tab, "CARPET")
  expect scene(tab) == "Head Start [CARPET] [] Your eggs 6"
  expect made_beaches(tab) == ["Head Start Par 2, 0 chicks"]
  tab.reload()
  expect made_beaches(tab).is_empty()
}

test "the largest beach comes through a link, and through a reload" {
  set_time_limit(120s)
  tab = open_game()
  open_link(tab, link_to(slowest_design()))
  expect offered(tab) == [slowest_design().name, "Par 6"]
  tab.click("Play")
  spell(tab, "BUCKLE")
  tab.reload()
  expect tab.is_visible("1 word, par 6")
}
