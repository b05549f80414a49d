// A click goes to what the player sees under the pointer.
import test_tabs { BoundingBox, BrowserTab, css, open_blank_tab, open_tab }
import ./player {
  let_ball_stop, miniature, open_with_the_43, play, set_aim, set_swing, standing, strokes, totals,
}

with test_tabs

fn middle(box: BoundingBox) -> (F64, F64) { (box.x + box.width / 2.0, box.y + box.height / 2.0) }

// This clicks whatever is at that point of the window, which needn't be what's drawn there.
fn click_at(tab: BrowserTab, point: (F64, F64)) {
  page = tab.bounding_box(css(".game"))
  tab.point_at(css(".game"), point.0 - page.x, point.1 - page.y)
  tab.pointer_down()
  tab.pointer_up()
}

fn tap_at(tab: BrowserTab, point: (F64, F64)) {
  page = tab.bounding_box(css(".game"))
  tab.finger_down(css(".game"), point.0 - page.x, point.1 - page.y)
  tab.finger_up()
}

fn click_middle(tab: BrowserTab, target: Str) { click_at(tab, middle(tab.bounding_box(target))) }

// The middles of the cells, if the box is cut into so many columns and rows.
fn grid(box: BoundingBox, columns: Int, rows: Int) -> List<(F64, F64)> {
  List.filled_by(
    columns * rows,
    cell => (
      box.x + box.width * (F64(cell % columns) + 0.5) / F64(columns),
      box.y + box.height * (F64(cell / columns) + 0.5) / F64(rows),
    ),
  )
}

fn is_open(tab: BrowserTab, hole: Int) -> Bool {
  tab.texts(css(".stage h2 small")) == ["Hole {hole}"]
}

fn open_phone(width: Int, height: Int) -> BrowserTab {
  tab = open_blank_tab()
  tab.add_touch_screen()
  tab.resize(width, height)
  tab.visit("/")
  tab
}

test "a hole can be played by clicking the middles of the controls" {
  set_time_limit(2m)
  (width, height) = each((1280, 800), (1280, 650), (1920, 950))
  tab = open_tab("/")
  tab.resize(width, height)
  tab.set_reduced_motion(true)
  for number in [1, 1, 2, 2] { click_middle(tab, "Play swing {number}") }
  expect totals(tab)[..2] == ["1 of 9", "4"]
  click_middle(tab, "Take back")
  expect strokes(tab) == "1 1 2"
  click_middle(tab, "Play swing 2")
  click_middle(tab, "On to hole 2")
  expect is_open(tab, 2)
  click_middle(tab, "Aim")
  expect tab.value("Aim") is "179" | "180"
  click_middle(tab, "Play swing 3")
  expect strokes(tab) == "3"
}

test "all of “Back to my best” asks its question, and opens no hole" {
  set_time_limit(2m)
  tab = open_with_the_43()
  tab.set_reduced_motion(true)
  set_aim(tab, 1, 31)
  for point in grid(tab.bounding_box("Back to my best"), 9, 1) {
    click_at(tab, point)
    expect tab.texts(css("dialog h2")) == ["Go back to your best of 43 on course 1?"]
    tab.click("Keep my round")
    expect is_open(tab, 9)
  }
}

test "all of a miniature opens its own hole" {
  set_time_limit(2m)
  hole = each(1..=9)
  tab = open_with_the_43()
  tab.set_reduced_motion(true)
  set_aim(tab, 1, 31)
  for point in grid(tab.bounding_box(css(miniature(hole))), 5, 5) {
    tab.press("n")
    click_at(tab, point)
    expect is_open(tab, hole)
  }
}

test "a click in the gap between two miniatures changes nothing" {
  set_time_limit(2m)
  tab = open_tab("/")
  before = tab.screen()
  boxes = tab.bounding_boxes(css(".miniature"))
  for (first, second) in [(0, 1), (3, 4), (7, 8), (0, 3), (4, 7), (5, 8)] {
    (from, to) = (middle(boxes[first]), middle(boxes[second]))
    click_at(tab, ((from.0 + to.0) / 2.0, (from.1 + to.1) / 2.0))
    expect tab.screen() == before
  }
}

test "on a phone, all of Hint gives a hint, and a hole can be played by tapping" {
  set_time_limit(2m)
  hint = "Play swing 1 next, and you can finish in 4."
  tab = open_phone(390, 844)
  for point in grid(tab.bounding_box("Hint"), 9, 1) {
    tap_at(tab, point)
    expect tab.texts(css(".advice p")) == [hint]
    for key in ["n", "p"] { tab.press(key) }
    expect tab.texts(css(".advice p")) != [hint]
  }

  for number in [1, 1, 2, 2] { tap_at(tab, middle(tab.bounding_box("Play swing {number}"))) }
  let_ball_stop()
  expect totals(tab)[..2] == ["1 of 9", "4"]
}

test "on a large screen, the green is large and each play button plays its swing" {
  set_time_limit(2m)
  (width, height) = each((2560, 1300), (3440, 1300), (3840, 2020), (5120, 2750))
  tab = open_tab("/")
  tab.set_reduced_motion(true)
  tab.click(css(miniature(3)))
  tab.resize(width, height)
  green = tab.bounding_box(css(".playing-green")).width
  expect green >= 670.0 and green >= 3.0 * tab.bounding_box(css("{miniature(1)} .picture")).width
  for number in 1..=3 { click_middle(tab, "Play swing {number}") }
  expect is_open(tab, 3) and strokes(tab) == "1 2 3"
}

test "a marker that's beside another plays its own swing" {
  tab = open_tab("/")
  set_swing(tab, 1, 150, 42)
  click_at(tab, middle(tab.bounding_box(css(".landing.swing-1 text"))))
  expect strokes(tab) == "1"
}

fn marker(number: Int) -> Text { css(".landing.swing-{number} g > .marker") }

fn markers_are_apart(tab: BrowserTab) -> Bool {
  [(1, 2), (1, 3), (2, 3)].all(((first, second)) => {
    (one, other) = (tab.bounding_box(marker(first)), tab.bounding_box(marker(second)))
    (middle(one).0 - middle(other).0).hypot(middle(one).1 - middle(other).1) > one.width
  })
}

test "two swings that end side by side each have a marker that shows whole" {
  set_time_limit(2m)
  tab = open_tab("/")
  tab.click(css(miniature(4)))
  expect markers_are_apart(tab)
  click_middle(tab, marker(2))
  expect strokes(tab) == "2"

  set_swing(tab, 1, 51, 29)
  set_swing(tab, 2, 145, 72)
  set_swing(tab, 3, 284, 46)
  tab.click(css(miniature(2)))
  expect markers_are_apart(tab)
  for number in [1, 2] {
    click_middle(tab, marker(number))
    let_ball_stop()
  }

  expect standing(tab, 2) == "Hole 2, par 2, solved in 2"
}

test "two swings that would both sink the ball each have a marker that leads to the cup" {
  set_time_limit(2m)
  tab = open_tab("/")
  set_swing(tab, 3, 150, 45)
  play(tab, 1, [1, 1, 2])
  expect markers_are_apart(tab)
  cup = tab.attribute(css(".stage .cup"), "transform")
  for number in [2, 3] {
    expect tab.attribute(css(".landing.swing-{number}"), "transform") == cup
    click_middle(tab, marker(number))
    expect strokes(tab) == "1 1 2 {number}" and standing(tab, 1) == "Hole 1, par 2, solved in 4"
    tab.click("Take back")
  }
}

// These two land 60 apart, which leaves a gap of 10 between their markers.
test "a click that just misses a marker goes to the nearest" {
  tab = open_tab("/")
  tab.set_reduced_motion(true)
  set_swing(tab, 1, 150, 40)
  (one, other) = (middle(tab.bounding_box(marker(1))), middle(tab.bounding_box(marker(2))))
  for (share, number) in [(0.46, 1), (0.54, 2)] {
    click_at(tab, (one.0 + (other.0 - one.0) * share, one.1 + (other.1 - one.1) * share))
    expect strokes(tab) == "{number}"
    tab.press("backspace")
  }
}

test "the marker of a short putt can be clicked" {
  tab = open_tab("/")
  set_swing(tab, 2, 315, 5)
  click_at(tab, middle(tab.bounding_box(css(".landing.swing-2 text"))))
  expect strokes(tab) == "2"
}

test "a hand of the dial that's beside another is the one that's grabbed" {
  tab = open_tab("/")
  set_swing(tab, 1, 150, 30)
  click_at(tab, middle(tab.bounding_box(css(".dial .swing-1 .chip"))))
  expect tab.attribute("Adjust swing 1", "aria-pressed") == "true"
}

// The middle of a disc and four points near its edge, less those that a later disc is drawn over.
fn points_showing(discs: [BoundingBox], place: Int) -> List<(F64, F64)> {
  (x, y) = middle(discs[place])
  reach = 0.4 * discs[place].width
  [(x, y), (x - reach, y), (x + reach, y), (x, y - reach), (x, y + reach)].filter(
    point => discs[place + 1..].all(
      later => (point.0 - middle(later).0).hypot(point.1 - middle(later).1)
        > later.width / 2.0 + 1.0
    )
  )
}

// Three swings that end near each other, and if they're weak, near the ball.
fn open_crowded(aim: Int, strength: Int) -> BrowserTab {
  tab = open_tab("/")
  tab.set_reduced_motion(true)
  for number in 1..=3 {
    set_swing(tab, number, (aim + 10 * number) % 360, strength + (number - 1) * strength / 4)
  }

  tab
}

test "all of each marker shows, and plays its swing" {
  set_time_limit(2m)
  tab = open_crowded(each(130, 250, 330), each(5, 20))

  // Each swing has a dot where it lands, and then its number.
  discs = tab.bounding_boxes(css(".landing .marker"))
  for number in 1..=3 {
    points = points_showing(discs, 2 * number - 1)
    expect points.size == 5
    for point in points {
      click_at(tab, point)
      expect strokes(tab) == "{number}"
      tab.press("backspace")
    }
  }
}

test "any part of a hand's tip that shows takes hold of its swing" {
  set_time_limit(2m)
  tab = open_crowded(each(130, 330), each(20, 50))
  discs = tab.bounding_boxes(css(".dial .chip"))
  for number in 1..=3 {
    points = points_showing(discs, number - 1)
    expect not points.is_empty()
    for point in points {
      click_at(tab, point)
      expect tab.attribute("Adjust swing {number}", "aria-pressed") == "true"
      tab.click("Adjust swing {number % 3 + 1}")
    }
  }
}
