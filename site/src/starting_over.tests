import test_tabs { BrowserTab, css, open_tab }
import ./player {
  clearing_offer, expect_keys_do_nothing, play, question, set_swing, solve_three, swings, totals,
  undo_warning, untouched,
}

with test_tabs

fn round_shown(tab: BrowserTab) -> List<Text> {
  swings(tab) + tab.texts(css(".wall .number")) + totals(tab)
}

test "one tap and a reload don't lose a round" {
  tab = open_tab("/")
  solve_three(tab)
  before = round_shown(tab)
  tab.click("Start this course over")
  tab.reload()
  expect round_shown(tab) == before and totals(tab) == ["3 of 9", "12", "+5"]
}

test "the question says what would be lost, and the round is kept unless the player says so" {
  tab = open_tab("/")
  solve_three(tab)
  before = round_shown(tab)
  tab.click("Start this course over")
  expect question(tab)
    == ["Start course 1 over?", "3 holes are solved. {undo_warning} {clearing_offer}"]
  expect tab.is_focused("Keep my round")
  tab.press("1")
  match each(1, 2, 3) {
    1 => tab.press("escape")
    2 => tab.press("enter")
    else => tab.click("Keep my round")
  }

  expect question(tab) == [] and round_shown(tab) == before
  expect tab.is_focused("Start this course over")
  tab.reload()
  expect round_shown(tab) == before
}

test "starting over clears the swings and the holes, and is one step to undo" {
  tab = open_tab("/")
  expect tab.is_disabled("Start this course over")
  solve_three(tab)
  loses_holes = each(false, true)
  if loses_holes { set_swing(tab, 3, 0, 60) } else { set_swing(tab, 2, 150, 46) }
  expect (tab.count(css(".lost")) > 0) == loses_holes
  before = round_shown(tab)
  tab.click("Start this course over")
  tab.click("Start over")
  expect question(tab) == [] and tab.count(css(".lost")) == 0
  expect round_shown(tab) == untouched + ["0 of 9", "0", "Even"]
  tab.click("Undo")
  expect round_shown(tab) == before and tab.count(css(".wall .number")) == 12
  expect loses_holes or totals(tab) == ["3 of 9", "12", "+5"]
}

test "none of the game's keys does anything while the question is open" {
  set_time_limit(2m)
  tab = open_tab("/")
  play(tab, 4, [1, 2])
  tab.click("Undo")
  expect_keys_do_nothing(
    tab,
    open: () => tab.click("Start this course over"),
    close: () => tab.click("Keep my round"),
  )

  // They work again as soon as it's closed.
  tab.press("backspace")
  expect tab.count(css(".wall .number")) == 0
}

test "the keys still do nothing after a stray click or Tab has moved the focus" {
  set_time_limit(2m)
  tab = open_tab("/")
  play(tab, 1, [1])
  before = round_shown(tab)
  tab.click("Start this course over")

  // A test's pointer can only leave the dialog while it's down.
  tab.point_at(css("dialog h2"), 5.0, 5.0)
  for x in [5.0, -200.0, -200.0] {
    tab.pointer_down()
    tab.point_at(css("dialog h2"), x, 5.0)
    tab.pointer_up()
    for key in ["1", "right"] { tab.press(key) }
  }

  for _ in 0..4 {
    for key in ["tab", "1", "right"] { tab.press(key) }
  }

  expect question(tab) != [] and round_shown(tab) == before
  tab.press("escape")
  expect question(tab) == [] and round_shown(tab) == before
}

test "the question goes when its course is left, and doesn't come back with it" {
  tab = open_tab("/")
  solve_three(tab)
  tab.click("Next course")
  play(tab, 1, [1, 3, 1, 1])
  tab.click("Start this course over")
  expect question(tab)
    == ["Start course 2 over?", "1 hole is solved. {undo_warning} {clearing_offer}"]
  tab.back()
  expect question(tab) == [] and totals(tab)[0] == "3 of 9"
  tab.forward()
  expect question(tab) == [] and totals(tab)[0] == "1 of 9"

  tab.click("Start this course over")
  tab.click("Start over")
  expect totals(tab)[0] == "0 of 9"
  tab.back()
  expect totals(tab)[0] == "3 of 9"
}

test "the browser's Back declines the question even if the course stays the same" {
  tab = open_tab("/?course=1")
  tab.visit("/?course=1#again")
  play(tab, 1, [1, 1, 2, 2])
  tab.click("Start this course over")
  tab.back()
  expect question(tab) == [] and totals(tab)[0] == "1 of 9"
}

test "a question that's asked again starts with the focus on keeping the round" {
  tab = open_tab("/")
  play(tab, 4, [1])
  tab.click("Start this course over")
  tab.focus("Start over")
  play(open_tab("/"), 1, [1, 1, 2, 2])
  expect tab.is_focused("Keep my round")
  tab.press("enter")
  expect tab.is_focused("Start this course over") and totals(tab)[0] == "1 of 9"
}

test "the question counts a hole that another tab solves, and Undo gives that back too" {
  (tab, other) = (open_tab("/"), open_tab("/"))
  play(tab, 4, [1])
  tab.click("Start this course over")
  expect question(tab)
    == ["Start course 1 over?", "No holes are solved. {undo_warning} {clearing_offer}"]
  play(other, 1, [1, 1, 2, 2])
  play(open_tab("/?course=2"), 1, [1, 3, 1, 1])
  expect question(tab)
    == ["Start course 1 over?", "1 hole is solved. {undo_warning} {clearing_offer}"]
  expect tab.is_focused("Keep my round")
  tab.click("Start over")
  expect totals(other)[0] == "0 of 9" and totals(open_tab("/?course=2"))[0] == "1 of 9"
  tab.click("Undo")
  expect totals(tab)[0] == "1 of 9"
}

test "an arrow that's let go while the question is open still keeps its change" {
  tab = open_tab("/")
  tab.key_down("right")
  tab.click("Start this course over")
  tab.key_up("right")
  tab.click("Keep my round")
  tab.reload()
  expect swings(tab)[0] == "31° · 30"
}
