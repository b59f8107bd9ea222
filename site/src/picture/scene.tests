// These read his guess back from the canvas. Each place is worked out by hand: a cell's center is
// at (80 + 30 × column, 92 + 48 × row), and his bubble is 96 above that and 6 ahead of it.
import test_tabs { BrowserTab, TestColor, wait }
import ../helpers { choose_beach, color_at, open_game, shows, teal, type_letters }

with test_tabs

fn colors_down(tab: BrowserTab, x: F64, y: F64) -> List<TestColor> {
  List.filled_by(14, i => color_at(tab, "#scene", x, y - 13.0 + 2.0 * F64(i)))
}

// After CA he's at (260, 380), and CARTON would take him by (200, 380) and (260, 284).
test "a rehearsal never covers his bubble" {
  tab = open_game()
  choose_beach(tab, "The Old Fox")
  type_letters(tab, "CA")
  wait(1s)
  unrehearsed = colors_down(tab, 260.0, 284.0)
  expect not shows(tab, teal, 200.0, 380.0)
  tab.hover("Rehearse CARTON")
  wait(300ms)
  expect shows(tab, teal, 200.0, 380.0) and colors_down(tab, 260.0, 284.0) == unrehearsed
}
