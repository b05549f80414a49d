// Where the markers are placed, and then how they look and answer on the page.
import test_tabs { BrowserTab, css, open_tab }
import ./player { let_ball_stop, miniature, play, set_swing, standing, strokes }
import ./positions { click_at, click_middle, middle, open_crowded, points_showing }

type Place = Int where 0 <= it < green_size

test "a short putt's pin is in the row by the ball" {
  (ball, cup) = (Point { x: 35_000, y: 25_000 }, Point { x: 70_000, y: 80_000 })
  spots = [Point { x: 10_000, y: 50_000 }, cup, Point { x: 37_000, y: 25_000 }]
  expect marker_places(ball, cup, spots) == [spots[0], cup, Point { x: 29_000, y: 35_000 }]
}

// The longest is the third in a corner of the green, which goes 11,250 across and as far down.
test "three swings that sink the ball from afar have short pins" (x: Place, y: Place) {
  (ball, cup) = (Point { x: (x + green_size / 2) % green_size, y }, Point { x, y })
  expect marker_places(ball, cup, [cup, cup, cup]).all(place => place.is_within(16_000, cup))
}

test "a marker that would be under the ball can still be clicked" with test_tabs {
  tab = open_tab("/")
  expect not tab.bounding_box(css(".landing.swing-3 text"))
    .overlaps(tab.bounding_box(css(".stage .grip")))
  tab.click(css(".landing.swing-3 text"))
  expect strokes(tab) == "3"
}

test "the marker of a short putt can be clicked" with test_tabs {
  tab = open_tab("/")
  set_swing(tab, 2, 315, 5)
  click_at(tab, middle(tab.bounding_box(css(".landing.swing-2 text"))))
  expect strokes(tab) == "2"
}

test "a marker that's beside another plays its own swing" with test_tabs {
  tab = open_tab("/")
  set_swing(tab, 1, 150, 42)
  click_at(tab, middle(tab.bounding_box(css(".landing.swing-1 text"))))
  expect strokes(tab) == "1"
}

fn marker(number: Int) -> Text { css(".landing.swing-{number} .marker") }

fn markers_are_apart(tab: BrowserTab) -> Bool {
  [(1, 2), (1, 3), (2, 3)].all(((first, second)) => {
    (one, other) = (tab.bounding_box(marker(first)), tab.bounding_box(marker(second)))
    (middle(one).0 - middle(other).0).hypot(middle(one).1 - middle(other).1) > one.width
  })
}

test "two swings that end side by side each have a marker that shows whole" with test_tabs {
  set_time_limit(2m)
  tab = open_tab("/")
  tab.click(css(miniature(4)))
  expect markers_are_apart(tab)
  click_middle(tab, marker(2))
  expect strokes(tab) == "2"

  set_swing(tab, 1, 51, 29)
  set_swing(tab, 2, 145, 72)
  set_swing(tab, 3, 284, 46)
  tab.click(css(miniature(2)))
  expect markers_are_apart(tab)
  for number in [1, 2] {
    click_middle(tab, marker(number))
    let_ball_stop()
  }

  expect standing(tab, 2) == "Hole 2, par 2, solved in 2"
}

test "two swings that would both sink the ball each have a marker that leads to the cup"
    with test_tabs {
  set_time_limit(2m)
  tab = open_tab("/")
  set_swing(tab, 3, 150, 45)
  play(tab, 1, [1, 1, 2])
  expect markers_are_apart(tab)
  cup = tab.attribute(css(".stage .cup"), "transform")
  for number in [2, 3] {
    expect tab.attribute(css(".landing.swing-{number}"), "transform") == cup
    click_middle(tab, marker(number))
    expect strokes(tab) == "1 1 2 {number}" and standing(tab, 1) == "Hole 1, par 2, solved in 4"
    tab.click("Take back")
  }
}

// These two land 60 apart, which leaves a gap of 10 between their markers.
test "a click that just misses a marker goes to the nearest" with test_tabs {
  tab = open_tab("/")
  tab.set_reduced_motion(true)
  set_swing(tab, 1, 150, 40)
  (one, other) = (middle(tab.bounding_box(marker(1))), middle(tab.bounding_box(marker(2))))
  for (share, number) in [(0.46, 1), (0.54, 2)] {
    click_at(tab, (one.0 + (other.0 - one.0) * share, one.1 + (other.1 - one.1) * share))
    expect strokes(tab) == "{number}"
    tab.press("backspace")
  }
}

test "all of each marker shows, and plays its swing" with test_tabs {
  set_time_limit(2m)
  tab = open_crowded(each(130, 250, 330), each(5, 20))

  // Each swing has a dot where it lands, and then its number.
  discs = tab.bounding_boxes(css(".landing :is(.dot, .marker)"))
  for number in 1..=3 {
    points = points_showing(discs, 2 * number - 1)
    expect points.size == 5
    for point in points {
      click_at(tab, point)
      expect strokes(tab) == "{number}"
      tab.press("backspace")
    }
  }
}
