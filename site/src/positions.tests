// Helpers for the page tests that press by position, and so find whatever is under the pointer.
import test_tabs { BoundingBox, BrowserTab, css, open_tab }
import ./player { set_swing }

pub fn middle(box: BoundingBox) -> (F64, F64) {
  (box.x + box.width / 2.0, box.y + box.height / 2.0)
}

// This clicks whatever is at that point of the window, which needn't be what's drawn there.
pub fn click_at(tab: BrowserTab, point: (F64, F64)) {
  page = tab.bounding_box(css(".game"))
  tab.point_at(css(".game"), point.0 - page.x, point.1 - page.y)
  tab.pointer_down()
  tab.pointer_up()
}

pub fn tap_at(tab: BrowserTab, point: (F64, F64)) {
  page = tab.bounding_box(css(".game"))
  tab.finger_down(css(".game"), point.0 - page.x, point.1 - page.y)
  tab.finger_up()
}

pub fn click_middle(tab: BrowserTab, target: Str) {
  click_at(tab, middle(tab.bounding_box(target)))
}

// The middle of a disc and four points near its edge, less those that a later disc is drawn over.
pub fn points_showing(discs: [BoundingBox], place: Int) -> List<(F64, F64)> {
  (x, y) = middle(discs[place])
  reach = 0.4 * discs[place].width
  [(x, y), (x - reach, y), (x + reach, y), (x, y - reach), (x, y + reach)].filter(
    point => discs[place + 1..].all(
      later => (point.0 - middle(later).0).hypot(point.1 - middle(later).1)
        > later.width / 2.0 + 1.0
    )
  )
}

// Three swings that end near each other, and if they're weak, near the ball.
pub fn open_crowded(aim: Int, strength: Int) -> BrowserTab {
  tab = open_tab("/")
  tab.set_reduced_motion(true)
  for number in 1..=3 {
    set_swing(tab, number, (aim + 10 * number) % 360, strength + (number - 1) * strength / 4)
  }

  tab
}
