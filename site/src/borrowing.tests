import test_tabs { BrowserTab, open_tab }
import ./player {
  borrow, play, play_lists, saved_text, set_swing, start_over, swings, the_43, totals,
}

with test_tabs

fn is_marked(tab: BrowserTab) -> Bool { tab.is_visible("Round borrowed") }

test "a round stays borrowed through adjustments and reloads, until it's started over" {
  tab = open_tab("/")
  borrow(tab, each("Borrow swing 1", "Show the whole solution"))
  expect is_marked(tab)
  set_swing(tab, 1, 30, 30)
  play(tab, 3, [1])
  tab.click("Restart")
  tab.reload()
  expect is_marked(tab)
  start_over(tab)
  expect not is_marked(tab)
  tab.reload()
  expect not is_marked(tab)
}

test "Undo and Redo give a round back as it was, borrowed or not" {
  tab = open_tab("/")
  borrow(tab, "Borrow swing 3")
  start_over(tab)
  for (button, is_borrowed) in [("Undo", true), ("Undo", false), ("Redo", true), ("Redo", false)] {
    tab.click(button)
    expect is_marked(tab) == is_borrowed
  }
}

test "a hint and a look at the designer's swings aren't borrowing, and the dialog warns of it" {
  tab = open_tab("/")
  tab.click("Hint")
  play_lists(tab, the_43)
  tab.click("See the designer's swings")
  expect tab.is_visible("Borrowing marks your round, and a borrowed round can't be your best.")
  tab.click("Keep mine")
  expect totals(tab)[0] == "9 of 9" and not is_marked(tab)
}

test "the designer's swings aren't borrowed if the player finds them" {
  tab = open_tab("/")
  set_swing(tab, 1, 51, 29)
  set_swing(tab, 2, 145, 72)
  set_swing(tab, 3, 284, 46)
  tab.reload()
  expect not is_marked(tab)
}

test "a swing that another tab borrows at the same moment marks the round that it's in" {
  tab = open_tab("/")
  play(tab, 4, [2])
  theirs = saved_text(tab, "rounds")
    .replace(`"aim":30,"strength":30`, `"aim":51,"strength":29`)
    .replace("false", "true")
  tab.store(:local, "rounds", theirs, is_heard: false)
  if each(true, false) { start_over(tab) } else { tab.press("3") }
  expect swings(tab)[0] == "51° · 29" and is_marked(tab)
}
