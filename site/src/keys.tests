import test_tabs { css, open_tab }
import ./player { set_swing, strokes, swings, totals }

with test_tabs

test "a hole can be played, taken back and left from the keyboard" {
  tab = open_tab("/")
  for key in ["1", "1", "2", "2", "3"] { tab.press(key) }
  expect strokes(tab) == "1 1 2 2" and totals(tab)[0] == "1 of 9"
  tab.press("backspace")
  expect strokes(tab) == "1 1 2"
  tab.press("ctrl+z")
  expect strokes(tab) == "1 1 2 2"
  tab.press("p")
  expect tab.texts(css(".stage h2")) == ["Hole 9 The Lawn"]
  tab.press("n")
  expect tab.texts(css(".stage h2")) == ["Hole 1 The Wedge"]
}

test "the arrows adjust the selected swing, and the change is saved" {
  tab = open_tab("/")
  for key in ["left", "up", "s", "right", "right", "down"] { tab.press(key) }
  tab.reload()
  expect swings(tab) == ["29° · 31", "152° · 44", "270° · 60"]
}

test "a key that's held plays one stroke, or makes one change to undo" {
  tab = open_tab("/")
  for key in ["3", "right"] {
    tab.key_down(key)
    for _ in 0..3 { tab.key_repeat(key) }
    tab.key_up(key)
  }

  expect strokes(tab) == "3" and swings(tab)[0] == "34° · 30"
  tab.click("Undo")
  expect strokes(tab) == "3" and swings(tab)[0] == "30° · 30"
}

test "a slider that has the focus keeps its arrow keys" {
  tab = open_tab("/")
  tab.press_in("Strength", "right")
  expect swings(tab)[0] == "30° · 31"
}

test "a slider's arrows take the aim past 359°, and make no change past full strength" {
  tab = open_tab("/")
  set_swing(tab, 1, 359, 100)
  tab.press_in("Aim", "right")
  expect swings(tab)[0] == "0° · 100"
  tab.press_in("Strength", "up")
  expect swings(tab)[0] == "0° · 100"
  tab.click("Undo")
  expect swings(tab)[0] == "359° · 100"
}

test "keys do nothing behind the help" {
  tab = open_tab("/")
  tab.click("How to play")
  tab.press("1")
  tab.click("Tee off")
  expect strokes(tab) == ""
}
