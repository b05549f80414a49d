import test_tabs { BrowserTab, becomes_true, css, open_tab, role }
import ./player { miniature, play, solve_three, strokes, swings, totals, untouched }

with test_tabs

fn open_game() -> BrowserTab {
  tab = open_tab("/")
  tab.resize(1280, 800)
  tab
}

fn grab(tab: BrowserTab, grip: Str) {
  tab.hover(css(grip))
  tab.pointer_down()
}

fn move_on_dial(tab: BrowserTab, x: F64, y: F64) { tab.point_at(css(".dial svg"), x, y) }
fn move_on_green(tab: BrowserTab, x: F64, y: F64) { tab.point_at(role(:img, "The green"), x, y) }

test "dragging a hand of the dial changes its swing, and the wall follows at once" {
  tab = open_game()
  solve_three(tab)
  grab(tab, ".dial .grip.swing-3")
  move_on_dial(tab, -30.0, 40.0)
  expect totals(tab)[0] == "1 of 9"
  tab.pointer_up()
  move_on_dial(tab, 70.0, 0.0)
  expect swings(tab) == ["30° · 30", "150° · 45", "217° · 50"]
}

// Hole 1's tee is at (350, 250), with clear grass to its left. A strength of 20 rolls 240.
test "a drag redraws the trails as it goes, and is saved only when it ends" {
  (tab, other) = (open_game(), open_tab("/"))
  play(tab, 1, [3])
  grab(tab, ".dial .grip.swing-3")
  move_on_dial(tab, -20.0, 0.0)
  for picture in [".stage", miniature(1)] {
    expect tab.attribute(css("{picture} .trail"), "points") == "350,250 110,250"
  }

  expect swings(other) == untouched
  tab.pointer_up()
  expect becomes_true(2s, () => swings(other)[2] == "270° · 20")
}

test "dragging from the ball to the cup invents a swing that sinks it" {
  tab = open_game()
  grab(tab, ".stage .grip")
  move_on_green(tab, 681.0, 824.0)
  tab.pointer_up()
  expect swings(tab)[0] == "150° · 55" and strokes(tab) == ""
  expect tab.count(css(".halo.swing-1.drops")) == 1 and tab.count(css(".arrow")) == 0
  play(tab, 1, [1])
  expect tab.is_visible("A hole in one!")
}

test "a drag from the ball carries on while the change moves that ball, even into the cup" {
  tab = open_game()
  play(tab, 1, [3])
  tab.click("Adjust swing 3")

  // The ball lies at (370, 250).
  grab(tab, ".stage .grip")
  move_on_green(tab, 701.0, 824.0)
  expect totals(tab)[0] == "1 of 9"
  move_on_green(tab, 370.0, 490.0)
  tab.pointer_up()
  expect swings(tab)[2] == "180° · 20" and totals(tab)[0] == "0 of 9"
}

test "a click on the ball or the dial changes no swing" {
  tab = open_game()
  tab.click(css(".stage .grip"))
  tab.click(css(".dial .grip.swing-2"))
  expect swings(tab) == untouched and tab.attribute("Adjust swing 2", "aria-pressed") == "true"
}

test "Escape abandons a drag" {
  tab = open_game()
  grab(tab, ".dial .grip.swing-1")
  move_on_dial(tab, 80.0, 0.0)
  expect swings(tab)[0] == "90° · 80"
  tab.press("escape")
  move_on_dial(tab, 60.0, 0.0)
  tab.pointer_up()
  expect swings(tab) == untouched
}

test "a touch that's interrupted changes nothing, and a second finger can't steal it" {
  tab = open_game()
  tab.finger_down(css(".dial .grip.swing-1"), 17.0, 17.0)
  tab.finger_move(css(".dial svg"), 0.0, -80.0)
  tab.finger_down(css(".dial .grip.swing-2"), 17.0, 17.0, finger: 2)
  tab.finger_move(css(".dial svg"), 0.0, 90.0, finger: 2)
  expect swings(tab)[0] != untouched[0] and swings(tab)[1] == untouched[1]
  tab.cancel_touch()
  expect swings(tab) == untouched
}

test "a drag ends where it is if another swing is chosen meanwhile" {
  tab = open_game()
  grab(tab, ".dial .grip.swing-1")
  move_on_dial(tab, 80.0, 0.0)
  tab.press_in("Adjust swing 2", "enter")
  move_on_dial(tab, 0.0, 60.0)
  tab.pointer_up()
  expect swings(tab) == ["90° · 80", untouched[1], untouched[2]]
}

test "a drag ends where it is if the window loses the focus" {
  tab = open_game()
  grab(tab, ".dial .grip.swing-1")
  move_on_dial(tab, 80.0, 0.0)
  tab.hide()
  tab.show()
  move_on_dial(tab, 0.0, 60.0)
  expect swings(tab)[0] == "90° · 80" and tab.is_enabled("Undo")
}
