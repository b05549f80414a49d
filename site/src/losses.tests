import test_tabs { css, open_tab }
import ./player { play, set_swing, solve_three, standing }

with test_tabs

test "the mark goes when the list is edited, and returns when the list is put back" {
  tab = open_tab("/")
  play(tab, 1, [1, 1, 2, 2])
  set_swing(tab, 2, 190, 45)
  expect standing(tab, 1) == "Hole 1, par 2, no longer solved"
  play(tab, 1, [1])
  expect standing(tab, 1) == "Hole 1, par 2, not solved"
  tab.click("Take back")
  expect standing(tab, 1) == "Hole 1, par 2, no longer solved"
}

test "the mark doesn't outlast a reload or a visit to another course" {
  tab = open_tab("/")
  solve_three(tab)
  set_swing(tab, 3, 90, 5)
  expect tab.count(css(".lost")) == 2
  if each(true, false) {
    tab.reload()
  } else {
    tab.click("Next course")
    tab.click("Previous course")
  }

  expect tab.count(css(".lost")) == 0 and standing(tab, 2) == "Hole 2, par 2, not solved"
}

test "holes that another tab breaks are marked in both" {
  (one, other) = (open_tab("/"), open_tab("/"))
  solve_three(one)
  set_swing(other, 3, 90, 5)
  for tab in [one, other] {
    expect tab.is_visible("Lost holes 2 and 3, with 1 still solved.")
  }
}

test "a hole that was solved only in passing, during a change, isn't lost" {
  tab = open_tab("/")
  set_swing(tab, 1, 150, 52)
  play(tab, 1, [1])
  tab.click("Adjust swing 1")
  expect standing(tab, 1) == "Hole 1, par 2, not solved"
  tab.key_down("up")
  expect standing(tab, 1) == "Hole 1, par 2, solved in 1"
  tab.press("down")
  expect standing(tab, 1) == "Hole 1, par 2, not solved"
}
