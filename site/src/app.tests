import test_tabs { BrowserTab, css, open_tab }
import ./player {
  let_ball_stop, miniature, open_with_the_43, play, set_swing, solve_three, standing, strokes,
  swings, totals,
}

with test_tabs

test "a hole is played by choosing swings, and takes no more once it's solved" {
  tab = open_tab("/")
  expect tab.texts(css(".stage h2, .stage .par")) == ["Hole 1 The Wedge", "Par 2"]
  play(tab, 1, [1, 1, 2, 2])
  expect strokes(tab) == "1 1 2 2"
  expect tab.is_visible("In the cup in 4: a double bogey.")
  expect tab.is_disabled("Play swing 1") and tab.count(css(".preview")) == 0
}

test "README.md's example runs as it's shown" {
  tab = open_tab("/?course=1")
  for key in ["1", "1", "2", "2"] { tab.press(key) }
  let_ball_stop()
  expect tab.is_visible("In the cup in 4: a double bogey.") and totals(tab)[..2] == ["1 of 9", "4"]
  tab.click(css(".choice b", text: "Swing 1"))
  for _ in 0..2 { tab.press("right") }
  expect swings(tab)[0] == "32° · 30" and totals(tab)[..2] == ["0 of 9", "0"]
  expect tab.is_visible("Lost hole 1, with 0 still solved.")
  tab.click("Undo")
  expect swings(tab)[0] == "31° · 30" and totals(tab)[..2] == ["1 of 9", "4"]
}

test "each hole is judged by its own par" {
  tab = open_tab("/")
  play(tab, 6, [1, 1, 2, 1, 1, 1])
  expect tab.texts(css(".stage .par")) == ["Par 4"]
  expect tab.is_visible("In the cup in 6: a double bogey.")
}

test "the total has only the solved holes" {
  tab = open_tab("/")
  expect totals(tab) == ["0 of 9", "0", "Even"]
  solve_three(tab)
  play(tab, 5, [3, 3])
  expect totals(tab) == ["3 of 9", "12", "+5"]
  expect tab.texts(css(".wall .mark")) == ["4", "3", "5"]
  expect standing(tab, 2) == "Hole 2, par 2, solved in 3"
  expect standing(tab, 4) == "Hole 4, par 3, not played"
  expect standing(tab, 5) == "Hole 5, par 3, not solved"
  expect tab.texts(css("{miniature(2)} .number")) == ["3", "2", "2"]
}

test "strokes can be taken back one at a time, or all at once" {
  tab = open_tab("/")
  expect tab.is_disabled("Take back") and tab.is_disabled("Restart")
  solve_three(tab)
  tab.click("Take back")
  expect strokes(tab) == "1 1 1 1" and totals(tab) == ["2 of 9", "7", "+3"]
  tab.click("Restart")
  expect strokes(tab) == "" and totals(tab) == ["2 of 9", "7", "+3"]
}

test "a hole takes no seventh stroke" {
  tab = open_tab("/")
  play(tab, 1, [3, 3, 3, 3, 3, 3])
  expect tab.is_visible("That's all 6 strokes. Take one back, or adjust a swing.")
  expect tab.is_disabled("Play swing 2") and totals(tab) == ["0 of 9", "0", "Even"]
}

// Hole 1's tee is at (350, 250). Swing 3 rolls 720 to the left, so it comes 370 back off the wall.
test "a stroke goes where its preview said, on the large green and on the wall" {
  tab = open_tab("/")
  preview = tab.attribute(css(".preview.swing-3"), "points")
  expect preview == "350,250 0,250 369.99,250"
  expect tab.attribute(css(".landing.swing-3"), "transform") == "translate(369.99 250)"
  tab.click(css(".landing.swing-3 text"))
  let_ball_stop()
  expect tab.attribute(css(".stage .trail.swing-3"), "points") == preview
  expect tab.attribute(css("{miniature(1)} .trail.swing-3"), "points") == preview
  expect tab.attribute(css("{miniature(1)} .ball"), "transform") == "translate(369.99 250)"
}

// The wall runs from (200, 0) to (900, 700). The third point is where the ball enters the sand.
test "a trail turns on the wall's face, and a square hit on a seam comes back over the tee" {
  tab = open_tab("/")
  set_swing(tab, 1, 45, 30)
  play(tab, 1, [1])
  expect tab.attribute(css(".stage .trail"), "points") == "350,250 400,200 254.96,345.04 238,362"
}

test "a solved hole offers the next one that isn't" {
  tab = open_tab("/")
  play(tab, 2, [3, 2, 2])
  play(tab, 1, [1, 1, 2, 2])
  tab.click("On to hole 3")
  expect tab.texts(css(".stage h2")) == ["Hole 3 The Hammer"] and tab.count(css(".onward")) == 0
}

fn hint_on(tab: BrowserTab, hole: Int) -> List<Text> {
  tab.click(css(miniature(hole)))
  tab.click("Hint")
  tab.texts(css(".advice p"))
}

test "following the hints finishes a hole in the strokes that they promised" {
  tab = open_tab("/")
  for number in [1, 1, 2, 2] {
    expect not tab.has_text(css(".advice"), "next")
    tab.click("Hint")
    expect tab.is_visible("Play swing {number} next, and you can finish in 4.")
    play(tab, 1, [number])
  }

  expect totals(tab) == ["1 of 9", "4", "+2"]
}

test "a hint says when a hole can't be bettered, when it can, and when it can't be finished" {
  tab = open_with_the_43()
  play(tab, 4, [])
  expect tab.texts(css(".advice p")) == ["In the cup in 6: they all count."]
  expect hint_on(tab, 4) == ["These swings can't do it in fewer strokes."]
  expect hint_on(tab, 3) == ["Restart with swing 2, and you can finish in 4."]
  play(tab, 1, [])
  set_swing(tab, 2, 150, 5)
  expect hint_on(tab, 1) == ["These swings can't finish this hole in 6 strokes. Adjust one."]
}

test "a hint and the previews are for a swing as it's being changed" {
  tab = open_tab("/")
  set_swing(tab, 1, 150, 52)
  expect tab.count(css(".halo.drops")) == 0
  tab.click("Adjust swing 1")
  tab.key_down("up")
  tab.click("Hint")
  expect tab.is_visible("Play swing 1 next, and you can finish in 1.")
  expect tab.count(css(".halo.swing-1.drops")) == 1
}

test "a new player is asked to invent each swing in turn" {
  tab = open_tab("/")
  for number in 1..=3 {
    expect tab.is_visible("Drag from the ball to invent swing {number}, then play it.")
    play(tab, 1, [number])
  }

  expect tab.is_visible("The dots show where each swing would go. 3 strokes left.")
}

test "the page fits a phone, a tablet and a laptop" {
  set_time_limit(2m)
  tab = open_tab("/")
  tab.resize(each(340, 390, 720, 1120, 1440), 800)
  play(tab, 3, [1, 1, 1, 1, 3])
  expect not tab.overflows_horizontally(css("html"))
}

test "on a phone, the wall stays in view while a swing is adjusted" {
  tab = open_tab("/")
  tab.resize(390, 700)
  tab.click(css(".cell:last-child"))
  expect tab.bounding_box(css("h1")).y < -200.0
    and 0.0 <= tab.bounding_box(css(miniature(9))).y < 20.0
}

test "the previews start from where the ball lies now" {
  tab = open_tab("/")
  play(tab, 1, [3])
  expect tab.attribute(css(".preview.swing-3"), "points") == "369.99,250 0,250 350,250"
}

test "the help tells of bests, borrowing, clearing and the list of courses, and fits a phone" {
  tab = open_tab("/")
  tab.resize(340, 640)
  tab.click("How to play")
  for topic in ["Back to my best", "borrowed", "Clear the holes only", "My courses"] {
    expect tab.has_text(css("dialog"), topic)
  }

  expect not tab.overflows_horizontally(css("dialog"))
  tab.click("Tee off")
  expect tab.count(css("dialog")) == 0
}
