// A click goes to what the player sees under the pointer.
import test_tabs { BoundingBox, BrowserTab, css, open_blank_tab, open_tab }
import ./player { let_ball_stop, miniature, open_with_the_43, set_aim, set_swing, strokes, totals }
import ./positions { click_at, click_middle, middle, open_crowded, points_showing, tap_at }

with test_tabs

// The middles of the cells, if the box is cut into so many columns and rows.
fn grid(box: BoundingBox, columns: Int, rows: Int) -> List<(F64, F64)> {
  List.filled_by(
    columns * rows,
    cell => (
      box.x + box.width * (F64(cell % columns) + 0.5) / F64(columns),
      box.y + box.height * (F64(cell / columns) + 0.5) / F64(rows),
    ),
  )
}

fn is_open(tab: BrowserTab, hole: Int) -> Bool {
  tab.texts(css(".stage h2 small")) == ["Hole {hole}"]
}

fn open_phone(width: Int, height: Int) -> BrowserTab {
  tab = open_blank_tab()
  tab.add_touch_screen()
  tab.resize(width, height)
  tab.visit("/")
  tab
}

test "a hole can be played by clicking the middles of the controls" {
  set_time_limit(2m)
  (width, height) = each((1280, 800), (1280, 650), (1920, 950))
  tab = open_tab("/")
  tab.resize(width, height)
  tab.set_reduced_motion(true)
  for number in [1, 1, 2, 2] { click_middle(tab, "Play swing {number}") }
  expect totals(tab)[..2] == ["1 of 9", "4"]
  click_middle(tab, "Take back")
  expect strokes(tab) == "1 1 2"
  click_middle(tab, "Play swing 2")
  click_middle(tab, "On to hole 2")
  expect is_open(tab, 2)
  click_middle(tab, "Aim")
  expect tab.value("Aim") is "179" | "180"
  click_middle(tab, "Play swing 3")
  expect strokes(tab) == "3"
}

test "all of “Back to my best” asks its question, and opens no hole" {
  set_time_limit(2m)
  tab = open_with_the_43()
  tab.set_reduced_motion(true)
  set_aim(tab, 1, 31)
  for point in grid(tab.bounding_box("Back to my best"), 9, 1) {
    click_at(tab, point)
    expect tab.texts(css("dialog h2")) == ["Go back to your best of 43 on course 1?"]
    tab.click("Keep my round")
    expect is_open(tab, 9)
  }
}

test "all of a miniature opens its own hole" {
  set_time_limit(2m)
  hole = each(1..=9)
  tab = open_with_the_43()
  tab.set_reduced_motion(true)
  set_aim(tab, 1, 31)
  for point in grid(tab.bounding_box(css(miniature(hole))), 5, 5) {
    tab.press("n")
    click_at(tab, point)
    expect is_open(tab, hole)
  }
}

test "a click in the gap between two miniatures changes nothing" {
  set_time_limit(2m)
  tab = open_tab("/")
  before = tab.screen()
  boxes = tab.bounding_boxes(css(".miniature"))
  for (first, second) in [(0, 1), (3, 4), (7, 8), (0, 3), (4, 7), (5, 8)] {
    (from, to) = (middle(boxes[first]), middle(boxes[second]))
    click_at(tab, ((from.0 + to.0) / 2.0, (from.1 + to.1) / 2.0))
    expect tab.screen() == before
  }
}

test "on a phone, all of Hint gives a hint, and a hole can be played by tapping" {
  set_time_limit(2m)
  hint = "Play swing 1 next, and you can finish in 4."
  tab = open_phone(390, 844)
  for point in grid(tab.bounding_box("Hint"), 9, 1) {
    tap_at(tab, point)
    expect tab.texts(css(".advice p")) == [hint]
    for key in ["n", "p"] { tab.press(key) }
    expect tab.texts(css(".advice p")) != [hint]
  }

  for number in [1, 1, 2, 2] { tap_at(tab, middle(tab.bounding_box("Play swing {number}"))) }
  let_ball_stop()
  expect totals(tab)[..2] == ["1 of 9", "4"]
}

test "on a large screen, the green is large and each play button plays its swing" {
  set_time_limit(2m)
  (width, height) = each((2560, 1300), (3440, 1300), (3840, 2020), (5120, 2750))
  tab = open_tab("/")
  tab.set_reduced_motion(true)
  tab.click(css(miniature(3)))
  tab.resize(width, height)
  green = tab.bounding_box(css(".playing-green")).width
  expect green >= 670.0 and green >= 3.0 * tab.bounding_box(css("{miniature(1)} .picture")).width
  for number in 1..=3 { click_middle(tab, "Play swing {number}") }
  expect is_open(tab, 3) and strokes(tab) == "1 2 3"
}

test "a hand of the dial that's beside another is the one that's grabbed" {
  tab = open_tab("/")
  set_swing(tab, 1, 150, 30)
  click_at(tab, middle(tab.bounding_box(css(".dial .swing-1 .chip"))))
  expect tab.attribute("Adjust swing 1", "aria-pressed") == "true"
}

test "any part of a hand's tip that shows takes hold of its swing" {
  set_time_limit(2m)
  tab = open_crowded(each(130, 330), each(20, 50))
  discs = tab.bounding_boxes(css(".dial .chip"))
  for number in 1..=3 {
    points = points_showing(discs, number - 1)
    expect not points.is_empty()
    for point in points {
      click_at(tab, point)
      expect tab.attribute("Adjust swing {number}", "aria-pressed") == "true"
      tab.click("Adjust swing {number % 3 + 1}")
    }
  }
}
