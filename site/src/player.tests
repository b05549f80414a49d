// What the page tests do and read, in a player's terms. They all play course 1.
import test_tabs { BrowserTab, css, wait }

// Ways round the first three holes with the starting swings. Their pars are 2, 2, 3.
pub const easy_plans: List<List<Int>> = [[1, 1, 2, 2], [3, 2, 2], [1, 1, 1, 1, 3]]

pub fn miniature(hole: Int) -> Text { ".wall li:nth-child({hole}) button" }

pub fn play(tab: BrowserTab, hole: Int, numbers: [Int]) {
  tab.click(css(miniature(hole)))
  for number in numbers { tab.click("Play swing {number}") }
  let_ball_stop()
}

pub fn let_ball_stop() { wait(2s) }

pub fn solve_three(tab: BrowserTab) {
  for index, plan in easy_plans { play(tab, index + 1, plan) }
}

pub fn strokes(tab: BrowserTab) -> Text { tab.texts(css(".strokes li:not(.vacant)")).join(" ") }

// The holes solved, the total, and how that stands to par.
pub fn totals(tab: BrowserTab) -> List<Text> { tab.texts(css(".totals dd")) }

pub fn standing(tab: BrowserTab, hole: Int) -> Text { tab.name_of(css(miniature(hole))) }

pub fn set_swing(tab: BrowserTab, number: Int, aim: Int, strength: Int) {
  tab.click("Adjust swing {number}")
  tab.type("Aim", "{aim}")
  tab.type("Strength", "{strength}")
}

pub fn swings(tab: BrowserTab) -> List<Text> { tab.texts(css(".choice span")) }
