// A gesture changes one swing, in one step, and leaves nothing on the screen that isn't saved.
import test_tabs { BrowserTab, css, open_tab }
import ./player { play, swings, untouched }

with test_tabs

fn expect_saved(tab: BrowserTab) {
  shown = swings(tab)
  tab.reload()
  expect swings(tab) == shown
}

test "a touch on a slider that's interrupted changes nothing" {
  tab = open_tab("/")
  tab.finger_down("Strength", 44.0, 12.0)
  tab.finger_move("Strength", 100.0, 12.0)
  expect swings(tab) != untouched
  tab.cancel_touch()
  expect swings(tab) == untouched
}

test "a slider that's let go where it began is saved, though a stroke was played on the way" {
  tab = open_tab("/")
  play(tab, 2, [1, 2, 3])
  tab.click("Adjust swing 1")
  tab.point_at("Strength", 44.0, 12.0)
  tab.pointer_down()
  tab.point_at("Strength", 100.0, 12.0)
  tab.press("1")
  tab.point_at("Strength", 44.0, 12.0)
  tab.pointer_up()
  expect_saved(tab)
}

test "scrolling the page from a slider changes nothing" {
  tab = open_tab("/")
  tab.resize(390, 700)
  tab.finger_down("Strength", 200.0, 12.0)
  tab.finger_move("Strength", 200.0, -100.0)
  tab.finger_up()
  expect swings(tab) == untouched and tab.value("Strength") == "30"
}

test "a slider that's let go far from its track is free for the next swing" {
  tab = open_tab("/")
  tab.hover("Strength")
  tab.pointer_down()
  tab.point_at("Strength", 500.0, -200.0)
  tab.pointer_up()
  tab.press("s")
  tab.press("home")
  expect swings(tab) == ["30° · 100", "150° · 5", untouched[2]]
  expect_saved(tab)
}

test "an arrow key that's held on a slider makes one change to undo" {
  tab = open_tab("/")
  tab.focus("Aim")
  tab.key_down("right")
  for _ in 0..5 { tab.key_repeat("right") }
  tab.key_up("right")
  expect swings(tab)[0] == "36° · 30"
  tab.click("Undo")
  expect swings(tab) == untouched
}

test "a slider doesn't carry on with the next swing when a stroke is played" {
  tab = open_tab("/")
  tab.point_at("Strength", 100.0, 12.0)
  tab.pointer_down()
  tab.press("1")
  tab.point_at("Strength", 120.0, 12.0)
  tab.pointer_up()
  expect swings(tab)[1] == untouched[1] and tab.value("Strength") == "45"
}

test "a drag doesn't carry on with another course's swing" {
  tab = open_tab("/")
  tab.click("Next course")
  tab.hover(css(".dial .grip.swing-1"))
  tab.pointer_down()
  tab.point_at(css(".dial svg"), 80.0, 0.0)
  tab.back()
  tab.point_at(css(".dial svg"), 90.0, 0.0)
  tab.pointer_up()
  expect swings(tab) == untouched
}

// Each has the part that's pressed, and the part that it's then dragged over.
table Control | handle: Str           | ground: Str {
  dial        | ".dial .swing-1.grip" | ".dial svg"
  ball        | ".stage .grip"        | ".stage .action"
  aim         | "#aim"                | "#aim"
  strength    | "#strength"           | "#strength"
}

type Interruption = nothing | stroke | next_swing | undo | other_course | other_window

fn interrupt(tab: BrowserTab, interruption: Interruption) {
  match interruption {
    :nothing => {}
    :stroke => tab.press("1")
    :next_swing => tab.press("s")
    :undo => tab.press("ctrl+z")
    :other_course => tab.back()
    :other_window => {
      tab.hide()
      tab.show()
    }
  }
}

test "whatever happens during a drag, it changes no other swing, and what's shown is saved" {
  set_time_limit(3m)
  (control, interruption) = (each(Control.all), each(Interruption.all))
  tab = open_tab("/")
  tab.click("Next course")
  tab.hover(css(control.handle))
  tab.pointer_down()
  tab.point_at(css(control.ground), 100.0, 12.0)
  expect swings(tab)[0] != untouched[0]
  interrupt(tab, interruption)
  tab.point_at(css(control.ground), 110.0, 12.0)
  tab.pointer_up()

  expect swings(tab)[1..] == untouched[1..]
  expect interruption != :other_course or swings(tab) == untouched
  expect_saved(tab)
}

test "a touch on any control makes one change to undo, or none if it's interrupted" {
  set_time_limit(2m)
  control = each(Control.all)
  tab = open_tab("/")
  tab.finger_down(css(control.handle), 20.0, 12.0)
  tab.finger_move(css(control.ground), 100.0, 12.0)
  expect swings(tab)[0] != untouched[0]
  if each(true, false) {
    tab.cancel_touch()
  } else {
    tab.finger_up()
    tab.click("Undo")
  }

  expect swings(tab) == untouched and tab.is_disabled("Undo")
}

test "an arrow key that's held makes one change to undo, wherever the focus is" {
  set_time_limit(2m)
  tab = open_tab("/")
  (focus, key) = (each("Aim", "Strength", "Hint"), each("left", "right", "up", "down"))
  tab.focus(focus)
  tab.key_down(key)
  for _ in 0..3 { tab.key_repeat(key) }
  tab.key_up(key)

  changed = if key is "right" | "up" { 34 } else { 26 }
  turns = focus == "Aim" or (focus == "Hint" and key is "left" | "right")
  expect swings(tab)[0] == if turns { "{changed}° · 30" } else { "30° · {changed}" }
  tab.click("Undo")
  expect swings(tab) == untouched
}
