// What the pointer can find out by resting on something, the keyboard can too.
import test_tabs { open_tab, role, wait }
import ./player { play, set_swing }

with test_tabs

test "a button that has only an icon says what it does when it has the focus" {
  tab = open_tab("/?course=2")
  for key in ["1", "2", "ctrl+z"] { tab.press(key) }
  for label in [
    "Previous course",
    "Course 2",
    "Next course",
    "Undo",
    "Redo",
    "Start this course over",
    "How to play",
  ] {
    tab.press("tab")
    wait(1s)
    tip = if label == "Course 2" { "My courses" } else { label }
    expect tab.is_focused(role(:button, label)) and tab.texts(role(:tooltip)) == [tip]
  }
}

test "the keyboard can find out why strokes are crossed out" {
  tab = open_tab("/")
  play(tab, 1, [1, 1, 2, 2])
  set_swing(tab, 1, 150, 56)
  tab.press_in("Hint", "shift+tab")
  wait(1s)
  expect tab.texts(role(:tooltip))
    == ["The crossed-out strokes aren't needed, since the ball has already dropped."]
}
