import test_tabs { css, open_tab, wait }

test "the beach is drawn, with green dunes and yellow sand" with test_tabs {
  tab = open_tab("/")
  wait(100ms)
  scale = tab.bounding_box(css("#ground")).width / 1000.0
  dune = tab.color_at(css("#ground"), 860.0 * scale, 188.0 * scale)
  sand = tab.color_at(css("#ground"), 140.0 * scale, 200.0 * scale)
  expect dune.g > dune.r and sand.r > sand.g > sand.b
}
