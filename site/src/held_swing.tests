// One Undo gives back the round that was showing, even if one of its swings was still held.
import test_tabs { BrowserTab, open_tab }
import ./player {
  best_line, borrow, hold_turned, open_with_the_43, play, replay_hole, set_aim, start_over, strokes,
  swings, totals, untouched,
}

with test_tabs

fn go_back_to_best(tab: BrowserTab) {
  tab.click("Back to my best")
  tab.click("Bring it back")
}

test "starting over, or showing the solution, keeps a held swing first" {
  is_starting_over = each(true, false)
  tab = open_tab("/")
  play(tab, 1, [1, 1])
  hold_turned(tab, 1, 2)
  if is_starting_over { start_over(tab) } else { borrow(tab, "Show the whole solution") }
  tab.key_up("right")
  expect swings(tab)
    == if is_starting_over { untouched } else { ["51° · 29", "145° · 72", "284° · 46"] }

  tab.click("Undo")
  expect strokes(tab) == "1 1" and swings(tab)[0] == "32° · 30"
  tab.click("Undo")
  expect strokes(tab) == "1 1" and swings(tab)[0] == "30° · 30"
}

test "borrowing a swing keeps a held one first, and leaves that round unmarked" {
  tab = open_tab("/")
  play(tab, 1, [1, 1])
  hold_turned(tab, 1, 2)
  borrow(tab, "Borrow swing 1")
  tab.key_up("right")
  expect swings(tab)[0] == "51° · 29" and tab.is_visible("Round borrowed")
  tab.click("Undo")
  expect swings(tab)[0] == "32° · 30" and not tab.is_visible("Round borrowed")
  tab.click("Undo")
  expect swings(tab)[0] == "30° · 30" and strokes(tab) == "1 1"
}

test "going back to the best keeps a held swing first" {
  tab = open_with_the_43()
  set_aim(tab, 1, 31)
  hold_turned(tab, 1, 2)
  go_back_to_best(tab)
  tab.key_up("right")
  expect totals(tab)[..2] == ["9 of 9", "43"] and swings(tab)[0] == "30° · 30"
  tab.click("Undo")
  expect swings(tab)[0] == "33° · 30"
}

test "if the held swing makes a new best, going back still goes to the one that was asked about" {
  tab = open_with_the_43()
  set_aim(tab, 1, 29)
  replay_hole(tab, 3, [2, 2, 2, 3])
  hold_turned(tab, 1, 1)
  expect totals(tab)[..2] == ["9 of 9", "42"] and best_line(tab) == ["Best 43"]
  go_back_to_best(tab)
  tab.key_up("right")
  expect totals(tab)[..2] == ["9 of 9", "43"] and best_line(tab) == ["Best 42"]
  tab.click("Undo")
  expect totals(tab)[..2] == ["9 of 9", "42"]
}
