import test_tabs { css, open_tab }
import ./player { solve_three, swings, totals }

with test_tabs

const offer = "Stuck? Borrow the designer's swings"

test "the designer's round finishes the course in par, and Undo gives the player's back" {
  tab = open_tab("/?course={each(1, 2, 500, 999)}")
  tab.click("Play swing 2")
  tab.click(offer)
  tab.click("Show the whole solution")
  expect totals(tab) == ["9 of 9", "28", "Even"]
  expect tab.is_visible("All nine in 28 strokes, with borrowed swings.")
  tab.click("Undo")
  expect tab.texts(css(".wall .number")) == ["2"] and swings(tab)[0] == "30° · 30"
}

test "the last course leads on to no other" {
  tab = open_tab("/?course=999")
  tab.click(offer)
  tab.click("Show the whole solution")
  expect swings(tab) == ["199° · 74", "302° · 21", "73° · 44"]
  expect totals(tab) == ["9 of 9", "28", "Even"]
  expect tab.count(css(".onward")) == 0 and tab.is_disabled("Next course")
}

test "borrowing a swing changes that one alone, and keeps the lists" {
  tab = open_tab("/")
  solve_three(tab)
  tab.click(offer)
  tab.click("Borrow swing 2")
  expect swings(tab) == ["30° · 30", "145° · 72", "270° · 60"]
  expect tab.count(css(".wall .number")) == 12
  tab.click(offer)
  expect tab.is_disabled("You have swing 2")
}

test "the designer's swings are only spelled out once the course is finished" {
  tab = open_tab("/")
  tab.click(offer)
  expect tab.count(css(".loans b")) == 0
  tab.click("Show the whole solution")
  tab.click("See the designer's swings")
  expect tab.texts(css(".loans b")) == ["51° · 29", "145° · 72", "284° · 46"]
}

test "Undo still gives the player's round back after a look at the next course" {
  tab = open_tab("/")
  solve_three(tab)
  tab.click(offer)
  tab.click("Show the whole solution")
  tab.click("On to course 2")
  tab.back()
  tab.click("Undo")
  expect totals(tab) == ["3 of 9", "12", "+5"]
}

test "Undo still gives the player's round back after another tab plays a different course" {
  tab = open_tab("/")
  solve_three(tab)
  tab.click(offer)
  tab.click("Show the whole solution")
  open_tab("/?course=7").click("Play swing 1")
  tab.click("Undo")
  expect totals(tab) == ["3 of 9", "12", "+5"]
}
