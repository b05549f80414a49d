// A click goes to what the player sees under the pointer.
import test_tabs { BoundingBox, BrowserTab, css, open_tab }
import ./player { set_swing, strokes }

with test_tabs

fn middle(box: BoundingBox) -> (F64, F64) { (box.x + box.width / 2.0, box.y + box.height / 2.0) }

// This clicks whatever is at that point of the window, which needn't be what's drawn there.
fn click_at(tab: BrowserTab, point: (F64, F64)) {
  page = tab.bounding_box(css(".game"))
  tab.point_at(css(".game"), point.0 - page.x, point.1 - page.y)
  tab.pointer_down()
  tab.pointer_up()
}

test "a marker that's beside another plays its own swing" {
  tab = open_tab("/")
  set_swing(tab, 1, 150, 42)
  click_at(tab, middle(tab.bounding_box(css(".landing.swing-1 text"))))
  expect strokes(tab) == "1"
}

test "the marker of a short putt can be clicked" {
  tab = open_tab("/")
  set_swing(tab, 2, 315, 5)
  click_at(tab, middle(tab.bounding_box(css(".landing.swing-2 text"))))
  expect strokes(tab) == "2"
}

test "a hand of the dial that's beside another is the one that's grabbed" {
  tab = open_tab("/")
  set_swing(tab, 1, 150, 30)
  click_at(tab, middle(tab.bounding_box(css(".dial .swing-1 .chip"))))
  expect tab.attribute("Adjust swing 1", "aria-pressed") == "true"
}
