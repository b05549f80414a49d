import test_tabs { css, open_tab }

with test_tabs

// With the starting swings, these finish the first hole of course 1.
test "a hole is played by choosing swings, and takes no more once it's solved" {
  tab = open_tab("/")
  expect tab.texts(css(".stage h2, .stage .par")) == ["Hole 1 The Wedge", "Par 2"]
  for number in [1, 1, 2, 2] { tab.click("Play swing {number}") }
  expect tab.texts(css(".strokes li:not(.vacant)")) == ["1", "1", "2", "2"]
  expect tab.is_visible("In the cup in 4: a double bogey.")
  expect tab.is_disabled("Play swing 1") and tab.count(css(".preview")) == 0
}
