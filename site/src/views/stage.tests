// These read the canvas back. Each place is worked out by hand: a cell's center is at
// (80 + 30 × column, 92 + 48 × row), and on the first beach the fox starts at (380, 380).
import test_tabs { BrowserTab, TestColor, css, wait }
import ../helpers {
  choose_beach, color_at, open_game, red, shows, spell, teal, type_letters, wait_for_fox,
  wait_for_frames,
}

with test_tabs

const orange = TestColor { r: 226, g: 112, b: 42 }

fn is_fox_at(tab: BrowserTab, x: F64, y: F64) -> Bool { shows(tab, orange, x, y - 27.0) }

test "the dunes are green up to their last cell, and the sand beyond it is yellow" {
  tab = open_game()
  wait(300ms)
  dune = color_at(tab, "#ground", 650.0, 236.0)
  sand = color_at(tab, "#ground", 590.0, 236.0)
  expect dune.g > dune.r and sand.r > sand.g > sand.b
}

test "the fox is drawn where the letters have led him, and goes back for a new game" {
  tab = open_game()
  wait(300ms)
  expect is_fox_at(tab, 380.0, 380.0)
  type_letters(tab, "CARP")
  wait_for_fox()
  expect is_fox_at(tab, 620.0, 380.0) and not is_fox_at(tab, 380.0, 380.0)
  tab.click("Start over")
  wait(300ms)
  expect is_fox_at(tab, 380.0, 380.0) and not is_fox_at(tab, 620.0, 380.0)
}

test "his bubble is red for the eggs, and teal for a stone" {
  tab = open_game()
  wait(300ms)
  expect shows(tab, red, 310.0, 284.0, length: 20)
    and not shows(tab, teal, 310.0, 284.0, length: 20)
  type_letters(tab, "C")
  wait(1s)
  expect shows(tab, teal, 395.0, 284.0, length: 20)
}

// The letters of CARP are centered at x = 840, 853, 867 and 880, and y = 302.
test "a stone lights up the letters that he has matched" {
  tab = open_game()
  type_letters(tab, "CA")
  wait(300ms)
  expect [840.0, 853.0, 867.0, 880.0].map(x => shows(tab, teal, x, 312.0))
    == [true, true, false, false]

  // PUFF isn't his guess, so its P stays dark.
  expect not shows(tab, teal, 720.0, 120.0)
}

test "each trick scratches one more letter of the stone that fooled him" {
  tab = open_game()
  for expected in [[true, false, false], [true, true, false]] {
    spell(tab, "CARPET")
    wait(1s)
    expect [839.0, 852.0, 866.0].map(x => shows(tab, red, x, 302.0, length: 3)) == expected
  }

  // The P of PUFF has no scratch.
  expect not shows(tab, red, 719.0, 110.0, length: 3)
}

test "with reduced motion the fox is drawn at once where the letters lead" {
  tab = open_game()
  tab.set_reduced_motion(true)
  type_letters(tab, "CARP")
  wait_for_frames()
  expect is_fox_at(tab, 620.0, 380.0)
}

test "a rehearsal of WHISKER hops five cells out and two back, and leaves the fox where he is" {
  tab = open_game()
  tab.hover("Rehearse WHISKER")
  wait(300ms)
  expect shows(tab, teal, 440.0, 380.0) and shows(tab, teal, 680.0, 377.0)
  expect shows(tab, red, 620.0, 380.0) and shows(tab, red, 560.0, 380.0)

  // The ring marks the cell where he would stop.
  expect shows(tab, teal, 560.0, 396.0)
  expect not shows(tab, teal, 740.0, 380.0) and is_fox_at(tab, 380.0, 380.0)
}

// The nest's center is at (260, 476), and its eggs are the only pale blue things near it.
test "an egg hatches for each chick that's earned" {
  tab = open_game()
  shell = TestColor { r: 223, g: 240, b: 232 }
  eggs = [(256.0, 465.0), (243.0, 478.0), (271.0, 478.0)]
  wait(300ms)
  expect eggs.map(((x, y)) => shows(tab, shell, x, y, length: 6)) == [true, true, true]
  spell(tab, "CARPET CARPET PUFFIN WHISKER")
  wait(5s)
  expect tab.is_visible("2 chicks hatched!")
  expect eggs.map(((x, y)) => shows(tab, shell, x, y, length: 6)) == [false, false, true]
}

test "the picture is described in words too" {
  tab = open_game()
  spell(tab, "WHISKER")
  expect tab.name_of(css("#scene"))
    == "The beach. CARP is in the dunes, 6 steps from the fox, with 0 scratches. "
      + "PUFF is in the dunes, 6 steps from the fox, with 0 scratches. "
      + "WHISK is in the dunes, 6 steps from the fox, with 1 scratch."
}

// After one letter the bubble is centered at x = 446. It ends at 487 for CARP, and 493 for WHISK.
test "his bubble is the size of the word that he has guessed" {
  (letter, edge) = each(("C", 486.5), ("W", 492.5))
  tab = open_game()
  type_letters(tab, letter)
  wait(1s)
  expect shows(tab, teal, edge, 284.0) and not shows(tab, teal, edge + 4.0, 284.0, length: 6)
}

test "a line of dashes leads to the stone that he has guessed" {
  (letter, is_level) = each(("W", true), ("C", false))
  tab = open_game()
  type_letters(tab, letter)
  wait(1s)

  // Only WHISK is level with him.
  dashes = List.filled_by(14, i => color_at(tab, "#scene", 760.0 + F64(i), 380.0))
  expect dashes.any(color => color.a > 100 and color.g > color.r) == is_level
}

test "another beach has its own dunes" {
  tab = open_game()
  wait(300ms)
  choose_beach(tab, "Once Bitten")
  wait(300ms)
  dune = color_at(tab, "#ground", 140.0, 188.0)
  sand = color_at(tab, "#ground", 650.0, 236.0)
  expect dune.g > dune.r and sand.r > sand.g > sand.b
}

// A replay would take him half a second to get there, and a scratch nearly as long to show.
test "after a reload the fox, his tracks and the scratches are drawn with no replay" {
  tab = open_game()
  spell(tab, "CARPET")
  type_letters(tab, "PU")
  wait_for_fox()
  before = sample_of_sand(tab)
  expect before.any(color => color.a > 0)
  tab.reload()
  wait(150ms)
  expect is_fox_at(tab, 560.0, 284.0) and not is_fox_at(tab, 380.0, 380.0)
  expect [839.0, 852.0].map(x => shows(tab, red, x, 302.0, length: 3)) == [true, false]
  expect sample_of_sand(tab) == before
}

// These are the paw prints of his first step, from (380, 380) to (440, 380).
fn sample_of_sand(tab: BrowserTab) -> List<TestColor> {
  [(395.0, 375.0), (425.0, 385.0)].map(((x, y)) => color_at(tab, "#scene", x, y))
}

// He'd end at (500, 380), where the letters leave room only below him.
test "where a rehearsal doubles back, a ring and a pin with a fox in it show where he ends up" {
  width = each(1280, 390)
  tab = open_game()
  tab.resize(width, 800, pixel_ratio: 2.0)
  choose_beach(tab, "The Old Fox")
  tab.hover("Rehearse PLANKTON")
  wait(300ms)
  cream = TestColor { r: 255, g: 250, b: 240 }
  for (x, y) in [(1.0, 0.0), (0.7, -0.7), (0.0, -1.0), (-1.0, 0.0), (0.0, 1.0)] {
    expect shows(tab, teal, 500.0 + 16.0 * x, 380.0 + 16.0 * y)
    expect shows(tab, cream, 500.0 + 10.5 * x, 380.0 + 10.5 * y)
  }

  expect shows(tab, orange, 555.0, 416.0)
}
