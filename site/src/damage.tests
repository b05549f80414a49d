// What a player is told when the page opens on a damaged save.
import test_tabs { BrowserTab, open_tab, wait }
import ./player { play, solve_three, strokes, totals }

with test_tabs

const notice = "Some saved rounds couldn't be read, so those courses start afresh."

fn reload_with(tab: BrowserTab, text: Str) {
  tab.store(:local, "rounds", text)
  tab.reload()
}

test "a save that can't be read is mentioned until the notice is dismissed" {
  tab = open_tab("/")
  expect not tab.is_visible(notice)
  solve_three(tab)
  reload_with(tab, "oops")
  expect totals(tab)[0] == "0 of 9" and tab.is_visible(notice)
  play(tab, 1, [1])
  tab.click("Next course")
  tab.back()
  wait(10m)
  expect tab.is_visible(notice)
  tab.click("Dismiss")
  wait(1s)
  expect not tab.is_visible(notice)
  tab.reload()
  expect strokes(tab) == "1" and not tab.is_visible(notice)
}

test "a damaged round is mentioned even if it's another course's" {
  tab = open_tab("/?course=2")
  play(tab, 1, [3, 3])
  tab.click("Previous course")
  solve_three(tab)
  sound = tab.stored(:local, "rounds") else ""
  reload_with(tab, sound.replace("[3,3]", "[3,4]"))
  expect totals(tab)[0] == "3 of 9" and tab.is_visible(notice)
  reload_with(tab, sound)
  expect totals(tab)[0] == "3 of 9" and not tab.is_visible(notice)
}
