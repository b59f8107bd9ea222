// These read his guess back from the canvas. Each place is worked out by hand: a cell's center is
// at (80 + 30 × column, 92 + 48 × row), and his bubble is 96 above that and 6 ahead of it.
import test_tabs { BrowserTab, TestColor, css, wait }
import ../helpers {
  choose_beach, color_at, guess, open_game, red, shows, teal, type_letters, wait_for_fox,
}

with test_tabs

const cream = TestColor { r: 255, g: 250, b: 240 }

// Once he has stopped, the panel names this stone, and a whole bubble of just its length is
// centered here, with ink for each letter. The letters are 19.3 high, and 25.8 on a phone.
fn expect_guess(tab: BrowserTab, stone: Str?, x: F64, y: F64, size: F64 = 19.3) {
  wait_for_fox()
  expect guess(tab) == (stone else "Your eggs")
  (words, color) = if stone is some(word) { ("{word}?", teal) } else { ("eggs!", red) }
  pitch = 0.64 * size
  half = (F64(words.size) * pitch + size) / 2.0
  for side in [-1.0, 1.0] {
    expect shows(tab, color, x + side * half - 1.0, y, length: 3)
    expect shows(tab, cream, x + side * (half - 5.0), y)
    expect [0.0, -1.0, 1.0].any(down => shows(tab, color, x, y + side * 0.8 * size + down))
  }

  for i in 0..words.size {
    left = x - half + size / 2.0 + F64(i) * pitch
    expect [-2.0, 0.0, -4.0].any(up => shows(tab, color, left + 1.0, y + up, length: 11))
  }
}

// On the top row, at y = 92, it's 62 above him and ends 16 behind him.
test "on the top row his guess is over his back, whichever way he faces" {
  set_time_limit(120s)
  (keys, x) = each(("SHEE", 562.8), ("SHELF SHEE", 437.2))
  tab = open_game()
  choose_beach(tab, "Once Bitten")
  type_letters(tab, keys)
  expect_guess(tab, "SHEEP", x, 30.0)
}

// These take him to the cells (1, 7), (27, 7) and (26, 10).
test "his guess shows at the left, right and bottom edges" {
  set_time_limit(120s)
  (beach, keys, stone, x, y) = each(
    ("The Old Fox", "GRAPH CAR", "CARP", 104.0, 332.0),
    ("Dragon's Tail", "DRAMA DRAGO", "DRAGON", 896.0, 332.0),
    ("Whisker Point", "PIL", "PILL", 866.0, 476.0),
  )
  tab = open_game()
  choose_beach(tab, beach)
  type_letters(tab, keys)
  expect_guess(tab, stone, x, y)
}

test "his guess follows him as he swerves from CARP to CARTOON, and then to the eggs" {
  set_time_limit(120s)
  tab = open_game()
  choose_beach(tab, "Second Thoughts")
  type_letters(tab, "CAR")
  expect_guess(tab, "CARP", 476.0, 44.0)
  type_letters(tab, "T")
  expect_guess(tab, "CARTOON", 506.0, 92.0)
  type_letters(tab, "ON")
  expect_guess(tab, none, 494.0, 188.0)
}

// The upper right of the fifth letter has ink in a P, and none in an L.
fn ends_in_p(tab: BrowserTab, x: F64, y: F64) -> Bool {
  shows(tab, teal, x + 19.5, y - 3.0, length: 5)
}

test "a swerve to a stone of the same length changes the letters in his bubble" {
  set_time_limit(120s)
  tab = open_game()
  choose_beach(tab, "Once Bitten")
  type_letters(tab, "SHE")
  expect_guess(tab, "SHEEP", 524.0, 44.0)
  expect ends_in_p(tab, 524.0, 44.0)
  type_letters(tab, "L")
  expect_guess(tab, "SHELL", 464.0, 44.0)
  expect not ends_in_p(tab, 464.0, 44.0)
}

test "once CARP is scratched, the same letters show other stones" {
  set_time_limit(120s)
  tab = open_game()
  choose_beach(tab, "Second Thoughts")
  type_letters(tab, "CARPET C")
  expect_guess(tab, "CRANE", 404.0, 140.0)
  type_letters(tab, "A")
  expect_guess(tab, "CARAVAN", 446.0, 188.0)
}

test "with no other stone to pick, he shows the eggs until the letters pass the scratch" {
  set_time_limit(120s)
  tab = open_game()
  type_letters(tab, "CARPET C")
  expect_guess(tab, none, 434.0, 284.0)
  type_letters(tab, "A")
  expect_guess(tab, "CARP", 506.0, 284.0)
}

test "on a phone his larger bubble fits on the top row, and clears the tiles on the bottom one" {
  set_time_limit(120s)
  (beach, keys, stone, x, y) = each(
    ("Once Bitten", "SHEE", "SHEEP", 578.3, 30.0),
    ("Crying Wolf", "CANAR", "CANARY", 374.0, 476.0),
  )
  tab = open_game()
  tab.resize(360, 700, pixel_ratio: 3.0)
  choose_beach(tab, beach)
  type_letters(tab, keys)
  expect_guess(tab, stone, x, y, size: 25.8)
  scene = tab.bounding_box(css("#scene"))
  expect scene.y + (y + 22.0) * scene.width / 1000.0 < tab.bounding_box(css(".spelling")).y
}

fn colors_down(tab: BrowserTab, x: F64, y: F64) -> List<TestColor> {
  List.filled_by(14, i => color_at(tab, "#scene", x, y - 13.0 + 2.0 * F64(i)))
}

// After CA he's at (260, 380), and CARTON would take him by (200, 380) and (260, 284).
test "a rehearsal never covers his bubble" {
  tab = open_game()
  choose_beach(tab, "The Old Fox")
  type_letters(tab, "CA")
  wait_for_fox()
  unrehearsed = colors_down(tab, 260.0, 284.0)
  expect not shows(tab, teal, 200.0, 380.0)
  tab.hover("Rehearse CARTON")
  wait(300ms)
  expect shows(tab, teal, 200.0, 380.0) and colors_down(tab, 260.0, 284.0) == unrehearsed
}
