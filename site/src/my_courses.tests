import test_tabs { BrowserTab, css, open_blank_tab, open_tab, wait }
import ./player {
  borrow, clear_holes, expect_keys_do_nothing, open_with_the_43, play, saved_text, set_aim,
  set_swing, start_over, strokes, totals,
}

with test_tabs

const nothing_played = "You haven't played yet."

fn open_list(tab: BrowserTab) { tab.click(css("nav .name")) }

fn rows(tab: BrowserTab) -> List<Text> {
  wait(1s)
  tab.texts(css("dialog tbody tr"))
}

test "the list has each course that's been played, by number, and a row opens its course" {
  set_time_limit(2m)
  tab = open_with_the_43()
  set_aim(tab, 1, 31)
  tab.visit("/?course=7")
  borrow(tab, "Show the whole solution")
  tab.visit("/?course=3")
  tab.click("Previous course")
  play(tab, 1, [1, 3, 1, 1])
  open_list(tab)
  expect rows(tab) == ["1 6 of 9 28 43 (+15)", "2 1 of 9 4 No best", "7 9 of 9 28 Borrowed No best"]
  tab.click("Open course 7")
  expect tab.address() == "/?course=7" and tab.count(css("dialog")) == 0
  expect totals(tab) == ["9 of 9", "28", "Even"]
}

test "a changed swing is enough for a row, and a round that's been cleared isn't" {
  tab = open_tab("/")
  open_list(tab)
  expect tab.is_visible(nothing_played)
  tab.click("Close")
  tab.press("right")
  open_list(tab)
  expect rows(tab) == ["1 0 of 9 0 No best"] and not tab.is_visible(nothing_played)
  tab.click("Open course 1")
  tab.press("left")
  open_list(tab)
  expect tab.is_visible(nothing_played)
}

test "a course whose holes have been cleared has a row only if a swing was changed" {
  set_time_limit(2m)
  tab = open_tab("/")
  play(tab, 1, [1, 1, 2, 2])
  clear_holes(tab)
  open_list(tab)
  expect tab.is_visible(nothing_played)
  tab.click("Close")
  set_aim(tab, 1, 31)
  play(tab, 1, [1, 1, 2, 2])
  clear_holes(tab)
  open_list(tab)
  expect rows(tab) == ["1 0 of 9 0 No best"]
}

test "a best is enough for a row, unless it doesn't finish the course" {
  tab = open_with_the_43()
  start_over(tab)
  open_list(tab)
  expect rows(tab) == ["1 0 of 9 0 43 (+15)"]
  tab.store(:local, "bests", saved_text(tab, "bests").replace("[1,1,2,2]", "[1,1,2]"))
  expect rows(tab) == [] and tab.is_visible(nothing_played)
}

test "an old save's finished round is listed as the best" {
  tab = open_with_the_43()
  tab.store(:local, "bests", none)
  tab.store(:local, "rounds", saved_text(tab, "rounds").replace(`,"is_borrowed":false`, ""))
  open_list(tab)
  expect rows(tab) == ["1 9 of 9 43 43 (+15)"]
}

test "the list follows what another tab plays" {
  (tab, other) = (open_tab("/"), open_tab("/?course=2"))
  play(other, 1, [1, 3, 1])
  open_list(tab)
  expect rows(tab) == ["2 0 of 9 0 No best"]
  play(other, 1, [1])
  expect rows(tab) == ["2 1 of 9 4 No best"]
}

test "none of the game's keys does anything while the list is open, and Escape closes it" {
  set_time_limit(2m)
  tab = open_tab("/")
  play(tab, 4, [1, 2])
  tab.click("Undo")
  expect_keys_do_nothing(tab, open: () => open_list(tab), close: () => tab.press("escape"))
  tab.press("backspace")
  expect strokes(tab) == ""
}

test "the keys still do nothing when the row that had the focus has gone" {
  (tab, other) = (open_tab("/"), open_tab("/?course=2"))
  other.press("1")
  open_list(tab)
  tab.focus("Open course 2")
  other.press("backspace")
  expect tab.is_visible(nothing_played)
  for key in ["1", "escape"] { tab.press(key) }
  expect tab.count(css("dialog")) == 0 and strokes(tab) == ""
}

test "the box opens a course from 1 to 999, and refuses anything else" {
  set_time_limit(2m)
  refusal = "Choose a course from 1 to 999."
  tab = open_tab("/?course=2")
  open_list(tab)
  for typed in ["", "0", "1000", "2.5", "two", "-3", "1e2", "3 4", "99999999999999999999"] {
    tab.type("Course number", typed)
    expect not tab.is_visible(refusal)
    tab.press_in("Course number", "enter")
    expect tab.is_visible(refusal) and tab.address() == "/?course=2"
  }

  (typed, number) = each([("999", 999), (" 1 ", 1)])
  tab.type("Course number", typed)
  tab.click("Open")
  expect tab.is_visible("Course {number}") and tab.count(css("dialog")) == 0
  tab.back()
  expect tab.is_visible("Course 2") and strokes(tab) == ""
}

// Saves course 1's round as the round of each of these courses.
fn copy_round_to(tab: BrowserTab, numbers: [Int]) {
  saved = saved_text(tab, "rounds")
  round = saved[`{"rounds":[[1,`.size..saved.size - `]],"last_played":1}`.size]
  entries = numbers.map(number => "[{number},{round}]")
  tab.store(:local, "rounds", `{"rounds":[` + entries.join(",") + "]}")
}

// The whole row has to be under the table's heading, and within both the list and the dialog.
fn is_in_view(tab: BrowserTab, number: Int) -> Bool {
  target = css("tr:has([aria-label='Open course {number}'])")
  if tab.count(target) == 0 { return false }
  (row, heading) = (tab.bounding_box(target), tab.bounding_box(css("dialog th:first-child")))
  row.y >= heading.y + heading.height
    and tab.bounding_boxes(css("dialog, .courses"))
      .all(box => box.y <= row.y and row.y + row.height <= box.y + box.height)
}

test "the list opens with the present course's row in view, or else at its first" {
  set_time_limit(3m)
  tab = open_tab("/")
  tab.press("1")
  copy_round_to(tab, List.filled_by(40, index => index + 1))
  (width, height) = each([(1280, 800), (340, 640)])
  tab.resize(width, height)
  tab.visit("/?course=35")
  open_list(tab)
  expect is_in_view(tab, 35) and not is_in_view(tab, 1)
  expect rows(tab).has("35 0 of 9 0 No best") and is_in_view(tab, 35)
  tab.type("Course number", "41")
  tab.click("Open")
  open_list(tab)
  expect is_in_view(tab, 1) and not is_in_view(tab, 35)
}

test "the list finds the present course among gaps, and leaves the scrolling to the player after" {
  set_time_limit(3m)
  tab = open_blank_tab()
  tab.add_touch_screen()
  tab.visit("/")
  tab.press("1")
  copy_round_to(tab, List.filled_by(500, index => index * 2 + 1))
  tab.resize(640, 340)
  number = each(701, 999)
  tab.visit("/?course={number}")
  open_list(tab)
  expect is_in_view(tab, number)
  tab.scroll_by(css(".courses"), 0.0, -100_000.0)
  expect rows(tab)[0] == "1 0 of 9 0 No best" and is_in_view(tab, 1)
}

test "with every course played, the list fits a phone, and fills in wherever it's scrolled to" {
  set_time_limit(3m)
  tab = open_with_the_43()
  tab.resize(340, 640)
  borrow(tab, "Borrow swing 1")
  set_swing(tab, 1, 30, 30)
  copy_round_to(tab, List.filled_by(999, index => 999 - index))
  open_list(tab)
  expect rows(tab)[0] == "1 9 of 9 43 Borrowed 43 (+15)" and rows(tab).size < 60
  expect not tab.overflows_horizontally(css("dialog, .courses"))
  box = tab.bounding_box(css("dialog"))
  expect box.y >= 0.0 and box.y + box.height <= 640.0

  tab.scroll_by(css(".courses"), 0.0, 100_000.0)
  expect rows(tab).last() is some(last) and last.starts_with("999 ") and last.ends_with("No best")

  // The whole row opens its course, and not only its number.
  tab.point_at(css("tr[aria-rowindex='1000']"), 240.0, 20.0)
  tab.pointer_down()
  tab.pointer_up()
  expect tab.address() == "/?course=999"
}
