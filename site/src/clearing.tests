import test_tabs { BrowserTab, css, open_tab }
import ./player {
  best_line, borrow, clear_holes, miniature, open_with_the_43, play, play_lists, saved_text,
  set_aim, set_swing, start_over, swings, the_43, totals,
}

with test_tabs

const ask = "Start this course over"
const sentence = "keeps your three swings"
const two_buttons: List<Text> = ["Keep my round", "Start over"]
const three_buttons: List<Text> = ["Keep my round", "Clear the holes only", "Start over"]
const turned: List<Text> = ["31° · 30", "150° · 45", "270° · 60"]

fn buttons(tab: BrowserTab) -> List<Text> { tab.texts(css("dialog button")) }

// The lists that aren't empty, in the order of their holes.
fn lists(tab: BrowserTab) -> Text {
  List
    .filled_by(9, index => tab.texts(css("{miniature(index + 1)} .number")).join(""))
    .filter(list => not list.is_empty())
    .join(" ")
}

test "clearing the holes keeps the swings and the chosen one, is saved, and is one step to undo" {
  set_time_limit(2m)
  tab = open_with_the_43()
  set_aim(tab, 1, 31)
  losses = "Lost holes 4, 6 and 7, with 6 still solved."
  expect totals(tab)[..2] == ["6 of 9", "28"] and tab.is_visible(losses)
  expect tab.count(css(".lost")) == 3 and tab.has_text(css(".stage h2"), "Hole 9")
  tab.click("Adjust swing 3")
  clear_holes(tab)
  expect buttons(tab) == [] and tab.texts(css(".stage h2")) == ["Hole 1 The Wedge"]
  expect totals(tab)[..2] == ["0 of 9", "0"] and best_line(tab) == ["Best 43"]
  expect lists(tab) == "" and tab.count(css(".lost")) == 0
  expect swings(tab) == turned and tab.attribute("Adjust swing 3", "aria-pressed") == "true"

  tab.click("Undo")
  expect lists(tab) == the_43 and swings(tab) == turned
  expect totals(tab)[..2] == ["6 of 9", "28"] and tab.is_visible(losses)
  tab.click("Redo")
  tab.reload()
  expect lists(tab) == "" and swings(tab) == turned
}

test "a swing that's kept is there to be played, and only a starting one is to be invented" {
  tab = open_with_the_43()
  set_aim(tab, 1, 31)
  clear_holes(tab)
  expect tab.texts(css(".advice p")) == ["Play swing 1, or drag from the ball to change it."]
  tab.click("Adjust swing 3")
  expect tab.texts(css(".advice p")) == ["Drag from the ball to invent swing 3, then play it."]
  set_swing(tab, 3, 270, 61)
  expect tab.texts(css(".advice p")) == ["Play swing 3, or drag from the ball to change it."]
  borrow(tab, "Borrow swing 2")
  expect best_line(tab) == ["Best 43", "Round borrowed"]
  start_over(tab)
  expect tab.texts(css(".advice p")) == ["Drag from the ball to invent swing 1, then play it."]
}

test "the holes can be played afresh for a new best" {
  set_time_limit(2m)
  tab = open_with_the_43()
  set_aim(tab, 1, 31)
  clear_holes(tab)
  play_lists(tab, "1122 322 2223 322113 12121 11221 2331 11233 23121")
  expect tab.is_visible("A new best: 41, down from 43.")
}

test "clearing is offered only when some hole has a stroke, and the other answers are as before" {
  set_time_limit(2m)
  tab = open_tab("/")
  set_aim(tab, 2, 151)
  tab.click(ask)
  expect buttons(tab) == two_buttons and not tab.has_text(css("dialog"), sentence)
  tab.click("Keep my round")
  play(tab, 5, [1])
  before = tab.screen()
  tab.click(ask)
  expect buttons(tab) == three_buttons and tab.has_text(css("dialog"), sentence)
  expect tab.is_focused("Keep my round")
  tab.press("escape")
  expect tab.screen() == before and lists(tab) == "1"
  tab.click(ask)
  tab.click("Start over")
  expect lists(tab) == "" and swings(tab)[1] == "150° · 45"
}

test "leaving a course clears nothing, and clearing touches no other course" {
  set_time_limit(2m)
  tab = open_tab("/")
  play(tab, 1, [1, 1, 2, 2])
  tab.click("Next course")
  play(tab, 1, [1, 3, 1, 1])
  tab.click(ask)
  expect buttons(tab) == three_buttons
  tab.back()
  expect buttons(tab) == [] and totals(tab)[..2] == ["1 of 9", "4"] and lists(tab) == "1122"
  tab.forward()
  expect buttons(tab) == [] and totals(tab)[..2] == ["1 of 9", "4"] and lists(tab) == "1311"

  clear_holes(tab)
  expect lists(tab) == ""
  tab.back()
  expect lists(tab) == "1122"
}

test "a borrowed round is still borrowed once its holes are cleared" {
  set_time_limit(2m)
  tab = open_tab("/")
  borrow(tab, "Show the whole solution")
  solution = lists(tab)
  clear_holes(tab)
  tab.reload()
  expect lists(tab) == "" and best_line(tab) == ["No best yet", "Round borrowed"]
  play_lists(tab, solution)
  expect totals(tab)[..2] == ["9 of 9", "28"]
    and best_line(tab) == ["No best yet", "Round borrowed"]
}

test "a swing that's still held stays through the clearing, and through its Undo" {
  tab = open_tab("/")
  play(tab, 1, [1, 2])
  tab.click("Adjust swing 1")
  tab.key_down("right")
  clear_holes(tab)
  tab.key_up("right")
  expect lists(tab) == "" and swings(tab) == turned
  tab.click("Undo")
  expect lists(tab) == "12" and swings(tab) == turned
}

test "the offer follows the strokes that another tab plays and takes back" {
  set_time_limit(2m)
  (tab, other) = (open_tab("/"), open_tab("/"))
  set_aim(tab, 1, 31)
  tab.click(ask)
  other.press("1")
  expect buttons(tab) == three_buttons and tab.has_text(css("dialog"), sentence)
  tab.focus("Clear the holes only")
  other.press("backspace")
  expect buttons(tab) == two_buttons and not tab.has_text(css("dialog"), sentence)
  expect tab.is_focused("Keep my round")
}

test "clearing doesn't put back a swing that another tab has changed at the same moment" {
  tab = open_tab("/")
  play(tab, 1, [1, 2])
  saved = saved_text(tab, "rounds")
  tab.store(:local, "rounds", saved.replace(`"aim":30`, `"aim":31`), is_heard: false)
  clear_holes(tab)
  tab.reload()
  expect lists(tab) == "" and swings(tab) == turned
}

test "the three buttons fit a phone, one under another" {
  set_time_limit(2m)
  tab = open_with_the_43()
  tab.click(ask)
  for (width, height) in [(320, 568), (390, 750)] {
    tab.resize(width, height)
    expect not tab.overflows_horizontally(css("html, dialog, dialog button"))
    boxes = tab.bounding_boxes(css("dialog button"))
    expect boxes.size == 3 and boxes[0].y >= 0.0 and boxes[2].y + boxes[2].height <= F64(height)
    for index in 1..3 {
      (above, box) = (boxes[index - 1], boxes[index])
      expect box.y > above.y + above.height and (box.x, box.width) == (above.x, above.width)
    }
  }
}
