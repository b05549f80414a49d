import test_tabs { BrowserTab, css, open_tab }
import ./player { miniature, open_with_the_43, play, set_swing, solve_three }

with test_tabs

// The holes whose miniatures match this, which carries on from the selector for a miniature.
fn holes_with(tab: BrowserTab, selector: Str) -> List<Int> {
  [1, 2, 3, 4, 5, 6, 7, 8, 9].filter(hole => tab.count(css(miniature(hole) + selector)) > 0)
}

test "only the holes that survive a change are lit, and fly a gold flag" {
  tab = open_tab("/")
  solve_three(tab)
  play(tab, 4, [3])
  expect holes_with(tab, ".solved") == [1, 2, 3] and holes_with(tab, " .flag.solved") == [1, 2, 3]
  set_swing(tab, 3, 90, 5)
  expect holes_with(tab, ".solved") == [1] and holes_with(tab, " .flag.solved") == [1]
  expect holes_with(tab, ".lost") == [2, 3]
  expect tab.texts(css(".wall .mark")) == ["4", "Lost", "Lost"]
}

test "a miniature's score leaves out the strokes after the ball dropped" {
  tab = open_tab("/")
  play(tab, 1, [1, 1, 2, 2])
  set_swing(tab, 1, 150, 56)
  expect tab.texts(css(".wall .mark")) == ["1"]
  expect tab.texts(css(".wall .spare")) == ["1", "2", "2"]
}

test "the news follows a swing while it's being changed" {
  tab = open_tab("/")
  solve_three(tab)
  tab.click("Adjust swing 3")
  tab.key_down("down")
  for _ in 0..54 { tab.key_repeat("down") }
  expect tab.texts(css(".news")) == ["Lost holes 2 and 3, with 1 still solved."]
}

test "a miniature's par stands clear of its score, even on the narrowest wall" {
  set_time_limit(2m)
  tab = open_with_the_43()
  (width, height) = each((1280, 650), (720, 900))
  tab.resize(width, height)
  scores = tab.bounding_boxes(css(".miniature .mark"))
  for index, par in tab.bounding_boxes(css(".miniature .heading span")) {
    expect scores[index].x >= par.x + par.width + 5.0
  }
}
