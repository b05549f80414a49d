import test_tabs { css, open_tab }
import ./player { plans_of, play, solve_three, strokes, swings, the_43, totals }

with test_tabs

test "Undo brings back the holes that a change lost, and Redo loses them again" {
  tab = open_tab("/")
  expect tab.is_disabled("Undo") and tab.is_disabled("Redo")
  solve_three(tab)
  tab.click("Adjust swing 3")
  tab.type("Strength", "5")
  tab.click("Undo")
  expect totals(tab) == ["3 of 9", "12", "+5"] and swings(tab)[2] == "270° · 60"
  tab.click("Redo")
  expect totals(tab) == ["1 of 9", "4", "+2"] and tab.is_disabled("Redo")
}

test "Undo shows the hole that it changes" {
  tab = open_tab("/")
  play(tab, 2, [3, 2])
  tab.click("Restart")
  play(tab, 9, [])
  tab.click("Undo")
  expect tab.texts(css(".stage h2")) == ["Hole 2 The Gate"] and strokes(tab) == "3 2"
}

test "a whole drag is one step" {
  tab = open_tab("/")
  tab.hover(css(".dial .grip.swing-1"))
  tab.pointer_down()
  for x in [40.0, 60.0, 80.0] { tab.point_at(css(".dial svg"), x, 0.0) }
  tab.pointer_up()
  tab.click("Undo")
  expect swings(tab)[0] == "30° · 30" and tab.is_disabled("Undo")
}

test "Undo can't reach into another course, or over another tab's strokes" {
  tab = open_tab("/")
  play(tab, 1, [1])
  expect tab.is_enabled("Undo")
  tab.click("Next course")
  expect tab.is_disabled("Undo")
  play(tab, 1, [1])
  play(open_tab("/?course=2"), 2, [2])
  expect tab.is_disabled("Undo")
}

test "a whole course can be played, and leads on to the next" {
  set_time_limit(2m)
  tab = open_tab("/")
  tab.set_reduced_motion(true)
  for index, plan in plans_of(the_43) { play(tab, index + 1, plan) }
  expect totals(tab) == ["9 of 9", "43", "+15"]
  expect tab.is_visible("All nine in 43 strokes! Can you get down to 28?")
  tab.click("On to course 2")
  expect totals(tab) == ["0 of 9", "0", "Even"] and tab.has_text(css(".stage h2"), "Hole 1")
}

test "nothing that's done at random makes the page panic" {
  set_time_limit(2m)
  open_tab("/").run_random_steps(80)
}
