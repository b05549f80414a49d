import test_tabs { css, open_tab }
import ./player { play, set_swing, solve_three, standing, strokes, swings, totals }

with test_tabs

test "changing a swing replays every hole, and changing it back restores them" {
  tab = open_tab("/")
  solve_three(tab)
  set_swing(tab, 3, 90, 5)
  expect swings(tab) == ["30° · 30", "150° · 45", "90° · 5"]
  expect totals(tab) == ["1 of 9", "4", "+2"]
  expect tab.is_visible("Lost holes 2 and 3, with 1 still solved.")
  expect standing(tab, 1) == "Hole 1, par 2, solved in 4"
  expect standing(tab, 2) == "Hole 2, par 2, no longer solved"
  expect strokes(tab) == "1 1 1 1 3"

  set_swing(tab, 3, 270, 60)
  expect totals(tab) == ["3 of 9", "12", "+5"] and tab.count(css(".lost")) == 0
}

test "the wall follows a slider before it's let go" {
  tab = open_tab("/")
  solve_three(tab)
  tab.click("Adjust swing 3")
  tab.point_at("Strength", 2.0, tab.bounding_box("Strength").height / 2.0)
  tab.pointer_down()
  expect totals(tab) == ["1 of 9", "4", "+2"] and tab.count(css(".lost")) == 2
}

test "a hole that was never solved isn't called lost, and nor is one that's being replayed" {
  tab = open_tab("/")
  solve_three(tab)
  play(tab, 4, [3])
  set_swing(tab, 3, 90, 5)
  expect standing(tab, 4) == "Hole 4, par 3, not solved"
  play(tab, 3, [])
  tab.click("Take back")
  expect tab.is_visible("Lost hole 2, with 1 still solved.")
}

// The cup is 331 to the right of the tee and 574 below it, which is 662 away at 150°.
test "strokes that a change makes needless are kept, but not counted" {
  tab = open_tab("/")
  play(tab, 1, [1, 1, 2, 2])
  set_swing(tab, 1, 150, 56)
  expect tab.is_visible("A hole in one!") and totals(tab) == ["1 of 9", "1", "−1"]
  expect tab.texts(css(".strokes .spare")) == ["1", "2", "2"]
  tab.click("Take back")
  expect strokes(tab) == ""
}

test "the controls move on to a swing that no hole uses yet" {
  tab = open_tab("/")
  play(tab, 1, [1])
  expect tab.attribute("Adjust swing 2", "aria-pressed") == "true" and tab.value("Aim") == "150"
  expect tab.is_visible("Not used yet, so shape it freely.")
  play(tab, 4, [1])
  tab.click("Adjust swing 1")
  expect tab.is_visible("Used on holes 1 and 4.") and tab.value("Aim") == "30"
}

test "a hand of the dial points along its swing" {
  tab = open_tab("/")
  set_swing(tab, 2, 217, 50)
  tip = ["x2", "y2"].map(
    name => (tab.attribute(css(".hand.swing-2"), name)?.to_float() else 0.0).round()
  )
  expect tip == [-30.0, 40.0]
}
