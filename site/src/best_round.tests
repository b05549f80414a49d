import test_tabs { BrowserTab, css, open_tab }
import ./player {
  best_line, borrow, clearing_offer, expect_keys_do_nothing, miniature, open_with_the_43, play,
  question, replay_hole, set_aim, set_swing, swings, totals, undo_warning,
}

with test_tabs

const back = "Back to my best"

fn first_list(tab: BrowserTab) -> Text { tab.texts(css("{miniature(1)} .number")).join("") }

test "going back to the best asks first, brings back the earlier of a tie, and is one step" {
  set_time_limit(2m)
  tab = open_with_the_43()
  replay_hole(tab, 1, [2, 1, 1, 2])
  expect totals(tab)[1] == "43" and not tab.has_text(css(".news"), "new best")
  set_aim(tab, 1, 29)
  tab.reload()
  expect totals(tab)[..2] == ["8 of 9", "38"] and best_line(tab) == ["Best 43"]
  before = tab.screen()
  tab.click(back)
  tab.press("escape")
  expect tab.screen() == before

  tab.click(back)
  tab.click("Bring it back")
  expect swings(tab)[0] == "30° · 30" and first_list(tab) == "1122" and totals(tab)[1] == "43"
  expect tab.is_disabled(back)
  tab.press("ctrl+z")
  expect swings(tab)[0] == "29° · 30" and first_list(tab) == "2112" and tab.is_disabled("Undo")
}

test "there's no going back without a best" {
  tab = open_tab("/")
  play(tab, 1, [1])
  expect tab.is_disabled(back)
}

test "going back to the best takes the mark off a borrowed round that's otherwise the same" {
  tab = open_with_the_43()
  borrow(tab, "Borrow swing 1")
  set_swing(tab, 1, 30, 30)
  tab.click(back)
  tab.click("Bring it back")
  expect best_line(tab) == ["Best 43"] and tab.is_disabled(back)
  tab.click("Undo")
  expect best_line(tab) == ["Best 43", "Round borrowed"]
}

test "none of the game's keys does anything while the question is open" {
  set_time_limit(2m)
  tab = open_with_the_43()
  set_aim(tab, 1, 31)
  expect_keys_do_nothing(
    tab,
    open: () => {
      tab.click(back)
      expect tab.is_focused("Keep my round")
    },
    close: () => tab.click("Keep my round"),
  )
}

test "the question goes when its course is left, and doesn't come back with it" {
  tab = open_with_the_43()
  set_aim(tab, 1, 31)
  for button in ["Next course", "Previous course", back] { tab.click(button) }
  expect question(tab) != []
  tab.back()
  expect question(tab) == []
  tab.forward()
  expect question(tab) == [] and totals(tab)[0] == "6 of 9"
}

test "the browser's Back declines the question even if the course stays the same" {
  tab = open_with_the_43()
  set_aim(tab, 1, 31)
  tab.visit("/?course=1#again")
  tab.click(back)
  expect question(tab) != []
  tab.back()
  expect question(tab) == [] and tab.address() == "/?course=1"
  expect totals(tab)[..2] == ["6 of 9", "28"] and swings(tab)[0] == "31° · 30"
}

test "the question follows what another tab does to the round and the best" {
  set_time_limit(2m)
  tab = open_with_the_43()
  set_aim(tab, 1, 31)
  tab.click(back)
  expect question(tab) == [
    "Go back to your best of 43 on course 1?",
    "It replaces your present round. 6 holes are solved. {undo_warning}",
  ]

  other = open_tab("/")
  set_aim(other, 1, 30)
  replay_hole(other, 3, [2, 2, 2, 3])
  other.click("Take back")
  expect question(tab) == [
    "Go back to your best of 42 on course 1?",
    "It replaces your present round. 8 holes are solved. {undo_warning}",
  ]

  tab.click("Bring it back")
  expect totals(other)[1] == "42"
}

test "a question that's asked again starts with the focus on keeping the round" {
  tab = open_with_the_43()
  set_aim(tab, 1, 31)
  tab.click(back)
  tab.focus("Bring it back")
  set_aim(open_tab("/"), 1, 32)
  expect tab.is_focused("Keep my round")
  tab.press("enter")
  expect question(tab) == [] and tab.is_focused(back) and totals(tab)[0] == "5 of 9"
}

test "the question about starting over says that the best is kept" {
  tab = open_with_the_43()
  tab.click("Start this course over")
  expect question(tab)[1]
    == "9 holes are solved. {undo_warning} Your best of 43 is kept. {clearing_offer}"
  replay_hole(open_tab("/"), 3, [2, 2, 2, 3])
  expect question(tab)[1]
    == "9 holes are solved. {undo_warning} Your best of 42 is kept. {clearing_offer}"
}

test "the best, the mark and the news fit a phone, and never move the green" {
  set_time_limit(2m)
  tab = open_with_the_43()
  tab.resize(340, 1500)
  green = tab.bounding_box(css(".stage .action"))
  replay_hole(tab, 3, [2, 2, 2, 3])
  expect tab.texts(css(".news")) == ["A new best: 42, down from 43."]
  for is_borrowed in [false, true] {
    if is_borrowed { borrow(tab, "Show the whole solution") }
    expect tab.bounding_box(css(".stage .action")) == green
    expect not tab.overflows_horizontally(css("html, .best-round, .news"))
  }
}

test "the longest line under the totals fits the narrowest walls" {
  set_time_limit(2m)
  tab = open_tab("/")
  tab.resize(each(320, 340, 720, 1120), 600)
  borrow(tab, "Show the whole solution")
  expect best_line(tab) == ["No best yet", "Round borrowed"]
  expect not tab.overflows_horizontally(css("html, .best-round"))
}

test "on a phone, the best, the mark and the button show whole and stand apart" {
  set_time_limit(2m)
  tab = open_with_the_43()
  tab.resize(360, 740)
  borrow(tab, "Borrow swing 2")
  expect best_line(tab) == ["Best 43", "Round borrowed"]
  expect not tab.overflows_horizontally(css("html, .best-round, .best-round > *"))
  boxes = tab.bounding_boxes(css(".best-round > *"))
  for index in 1..3 {
    expect boxes[index].x >= boxes[index - 1].x + boxes[index - 1].width + 8.0
  }
}
