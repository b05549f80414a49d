// A click goes to what the player sees under the pointer.
import test_tabs { BoundingBox, BrowserTab, css, open_tab }
import ./player { set_swing, strokes }

with test_tabs

fn middle(box: BoundingBox) -> (F64, F64) { (box.x + box.width / 2.0, box.y + box.height / 2.0) }

// This clicks whatever is at that point of the window, which needn't be what's drawn there.
fn click_at(tab: BrowserTab, point: (F64, F64)) {
  page = tab.bounding_box(css(".game"))
  tab.point_at(css(".game"), point.0 - page.x, point.1 - page.y)
  tab.pointer_down()
  tab.pointer_up()
}

test "a marker that's beside another plays its own swing" {
  tab = open_tab("/")
  set_swing(tab, 1, 150, 42)
  click_at(tab, middle(tab.bounding_box(css(".landing.swing-1 text"))))
  expect strokes(tab) == "1"
}

test "the marker of a short putt can be clicked" {
  tab = open_tab("/")
  set_swing(tab, 2, 315, 5)
  click_at(tab, middle(tab.bounding_box(css(".landing.swing-2 text"))))
  expect strokes(tab) == "2"
}

test "a hand of the dial that's beside another is the one that's grabbed" {
  tab = open_tab("/")
  set_swing(tab, 1, 150, 30)
  click_at(tab, middle(tab.bounding_box(css(".dial .swing-1 .chip"))))
  expect tab.attribute("Adjust swing 1", "aria-pressed") == "true"
}

// The middle of a disc and four points near its edge, less those that a later disc is drawn over.
fn points_showing(discs: [BoundingBox], place: Int) -> List<(F64, F64)> {
  (x, y) = middle(discs[place])
  reach = 0.4 * discs[place].width
  [(x, y), (x - reach, y), (x + reach, y), (x, y - reach), (x, y + reach)].filter(
    point => discs[place + 1..].all(
      later => (point.0 - middle(later).0).hypot(point.1 - middle(later).1)
        > later.width / 2.0 + 1.0
    )
  )
}

// Three swings that end near each other, and if they're weak, near the ball.
fn open_crowded(aim: Int, strength: Int) -> BrowserTab {
  tab = open_tab("/")
  tab.set_reduced_motion(true)
  for number in 1..=3 {
    set_swing(tab, number, (aim + 10 * number) % 360, strength + (number - 1) * strength / 4)
  }

  tab
}

test "any part of a marker that shows plays its swing" {
  set_time_limit(2m)
  tab = open_crowded(each(130, 250, 330), each(5, 20))

  // Each swing has a dot where it lands, and then its number.
  discs = tab.bounding_boxes(css(".landing .marker"))
  for number in 1..=3 {
    points = points_showing(discs, 2 * number - 1)
    expect not points.is_empty()
    for point in points {
      click_at(tab, point)
      expect strokes(tab) == "{number}"
      tab.press("backspace")
    }
  }
}

test "any part of a hand's tip that shows takes hold of its swing" {
  set_time_limit(2m)
  tab = open_crowded(each(130, 330), each(20, 50))
  discs = tab.bounding_boxes(css(".dial .chip"))
  for number in 1..=3 {
    points = points_showing(discs, number - 1)
    expect not points.is_empty()
    for point in points {
      click_at(tab, point)
      expect tab.attribute("Adjust swing {number}", "aria-pressed") == "true"
      tab.click("Adjust swing {number % 3 + 1}")
    }
  }
}
