import test_tabs { BrowserTab, css, open_tab }
import ./player { set_swing, solve_three, swings, totals }

with test_tabs

fn round_shown(tab: BrowserTab) -> List<Text> {
  swings(tab) + tab.texts(css(".wall .number")) + totals(tab)
}

fn question(tab: BrowserTab) -> List<Text> { tab.texts(css("dialog h2, dialog p")) }

const undo_warning = "Undo gives your round back only until you reload or close this tab."

test "one tap and a reload don't lose a round" {
  tab = open_tab("/")
  solve_three(tab)
  before = round_shown(tab)
  tab.click("Start this course over")
  tab.reload()
  expect round_shown(tab) == before and totals(tab) == ["3 of 9", "12", "+5"]
}

test "the question says what would be lost, and the round is kept unless the player says so" {
  tab = open_tab("/")
  solve_three(tab)
  before = round_shown(tab)
  tab.click("Start this course over")
  expect question(tab) == ["Start course 1 over?", "3 holes are solved. {undo_warning}"]
  expect tab.is_focused("Keep my round")
  tab.press("1")
  match each(1, 2, 3) {
    1 => tab.press("escape")
    2 => tab.press("enter")
    else => tab.click("Keep my round")
  }

  expect question(tab) == [] and round_shown(tab) == before
  tab.reload()
  expect round_shown(tab) == before
}

test "starting over clears the swings and the holes, and is one step to undo" {
  tab = open_tab("/")
  solve_three(tab)
  set_swing(tab, 2, 150, 46)
  before = round_shown(tab)
  tab.click("Start this course over")
  tab.click("Start over")
  expect question(tab) == []
  expect round_shown(tab) == ["30° · 30", "150° · 45", "270° · 60", "0 of 9", "0", "Even"]
  tab.click("Undo")
  expect round_shown(tab) == before and totals(tab) == ["3 of 9", "12", "+5"]
}
