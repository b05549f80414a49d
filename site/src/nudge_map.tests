import test_tabs { css, open_tab }
import ./player { play, set_swing, solve_three, swings, totals }

with test_tabs

test "a square's number is what the wall shows once it's chosen" {
  tab = open_tab("/")
  solve_three(tab)
  tab.click("Adjust swing 2")
  promised = tab.texts(css(".cell"))
  expect promised[27] == "3" and promised[0] != "3"
  for place in [0, 10, 26, 28, 44, 54] {
    tab.click(css(".cell:nth-child({place + 1})"))
    expect totals(tab)[0] == "{promised[place]} of 9"
    tab.click("Undo")
  }
}

// The first cup is 662 from the tee at 150°, and 34 in radius. A strength of 51 stops 50 short.
test "the map marks the nudges that would turn a near miss into a solution" {
  tab = open_tab("/")
  set_swing(tab, 1, 150, 51)
  play(tab, 1, [1])
  tab.click("Adjust swing 1")
  expect tab.texts(css(".cell"))[22..].all(solved => solved == "0")
  expect tab.count(css(".cell.gains.sinks")) == tab.count(css(".cell", text: "1"))
  tab.click("Aim 151°, strength 55: 1 solved")
  expect swings(tab)[0] == "151° · 55" and tab.is_visible("A hole in one!")
}

test "the squares lie as the axes say, with the swing in the middle" {
  tab = open_tab("/")
  set_swing(tab, 1, 2, 97)
  middle = tab.bounding_box(css(".cell[aria-current]"))
  weaker = tab.bounding_box("Aim 2°, strength 93: 0 solved")
  left = tab.bounding_box("Aim 357°, strength 97: 0 solved")
  expect tab.name_of(css(".cell[aria-current]")) == "Aim 2°, strength 97: 0 solved"
  expect weaker.x == middle.x and weaker.y > middle.y
  expect left.y == middle.y and left.x < middle.x
  expect tab.count(css(".cell")) == 44
}

test "a square's color compares it with the holes that are solved now" {
  tab = open_tab("/")
  solve_three(tab)
  tab.click("Adjust swing 2")
  counts = tab.texts(css(".cell"))
  expect counts.has("3") and counts.has("1") and tab.count(css(".cell.gains")) == 0
  expect tab.texts(css(".cell.holds")) == counts.filter(solved => solved == "3")
  expect tab.texts(css(".cell.loses")) == counts.filter(solved => solved != "3")
}

test "a ring is for the hole that's open, and not for any other" {
  tab = open_tab("/")
  set_swing(tab, 1, 150, 51)
  play(tab, 1, [1])
  tab.click("Adjust swing 1")
  expect tab.count(css(".cell.sinks")) > 0
  play(tab, 2, [])
  expect tab.count(css(".cell.sinks")) == 0 and tab.count(css(".cell.gains")) > 0
}
