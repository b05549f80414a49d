import test_tabs { BrowserTab, css, open_tab, wait }
import ./player { let_ball_stop, miniature, set_swing, solve_three }

with test_tabs

fn ball(tab: BrowserTab) -> Text? { tab.attribute(css(".stage .ball"), "transform") }

test "the ball rolls from where it lay, and the previews wait until it stops" {
  tab = open_tab("/")
  tab.click("Play swing 3")
  expect ball(tab) == "translate(350 250)" and tab.count(css(".preview")) == 0
  wait(200ms)
  expect ball(tab) != "translate(350 250)" and ball(tab) != "translate(369.99 250)"
  let_ball_stop()
  expect ball(tab) == "translate(369.99 250)" and tab.count(css(".preview")) == 3
}

test "a roll is cut short by taking the stroke back or leaving the hole" {
  tab = open_tab("/")
  tab.click("Play swing 3")
  wait(200ms)
  tab.click("Take back")
  expect ball(tab) == "translate(350 250)" and tab.count(css(".preview")) == 3
  tab.click("Play swing 3")
  tab.click(css(miniature(2)))
  expect ball(tab) == "translate(150 350)" and tab.count(css(".preview")) == 3
}

test "after a change, the balls on the wall are replayed from their tees" {
  tab = open_tab("/")
  solve_three(tab)
  replayed = css("{miniature(1)} .ball")
  expect tab.count(replayed) == 0
  set_swing(tab, 3, 90, 5)
  expect tab.attribute(replayed, "transform") == "translate(350 250)"
  wait(8s)
  expect tab.count(replayed) == 0
}

test "nothing rolls for someone who has asked for less motion" {
  tab = open_tab("/")
  tab.set_reduced_motion(true)
  tab.click("Play swing 3")
  expect ball(tab) == "translate(369.99 250)"
}
