// What the page tests do and read, in a player's terms. The lists here are for course 1, and the
// rest suits any course.
import json
import test_tabs { BrowserTab, css, open_blank_tab, wait }
import ./keys
import ./swing { starting_swings }

// The starting swings' lists for the whole course, which come to 43 against a par of 28.
pub const the_43 = "1122 322 11113 222113 12121 11121 1311 11233 323133"

// Gives [[1, 2], [3]] for "12 3".
pub fn plans_of(lists: Str) -> List<List<Int>> {
  lists.words().list().map(list => list.bytes.map(digit => Int(digit - '0')))
}

pub fn miniature(hole: Int) -> Text { ".wall li:nth-child({hole}) button" }

pub fn play(tab: BrowserTab, hole: Int, numbers: [Int]) {
  tab.click(css(miniature(hole)))
  for number in numbers { tab.click("Play swing {number}") }
  let_ball_stop()
}

pub fn let_ball_stop() { wait(2s) }

// These take 4, 3 and 5 strokes, against pars of 2, 2 and 3.
pub fn solve_three(tab: BrowserTab) {
  for index, plan in plans_of(the_43)[..3] { play(tab, index + 1, plan) }
}

// Plays a list on each hole in turn, from the keyboard.
pub fn play_lists(tab: BrowserTab, lists: Str) {
  for index, plan in plans_of(lists) {
    tab.click(css(miniature(index + 1)))
    for number in plan { tab.press("{number}") }
  }
}

// All but the last stroke come from a save, which is much quicker than playing them.
pub fn open_with_the_43() -> BrowserTab {
  rounds = json.fill(
    `{"rounds":[[1,{"swings":?,"plans":?,"is_borrowed":false}]]}`,
    starting_swings,
    plans_of(the_43[..the_43.size - 1]),
  )
  tab = open_blank_tab()
  tab.store(:local, "rounds", rounds)
  tab.visit("/")
  tab.press("3")
  tab
}

pub fn replay_hole(tab: BrowserTab, hole: Int, numbers: [Int]) {
  tab.click(css(miniature(hole)))
  tab.click("Restart")
  play(tab, hole, numbers)
}

pub fn set_aim(tab: BrowserTab, number: Int, aim: Int) {
  tab.click("Adjust swing {number}")
  tab.type("Aim", "{aim}")
}

// Leaves the right arrow down, with the swing turned by so many degrees.
pub fn hold_turned(tab: BrowserTab, number: Int, degrees: Int) {
  tab.click("Adjust swing {number}")
  tab.key_down("right")
  for _ in 1..degrees { tab.key_repeat("right") }
}

pub fn borrow(tab: BrowserTab, button: Str) {
  tab.click(css(".wall > .link"))
  tab.click(button)
}

pub fn start_over(tab: BrowserTab) {
  tab.click("Start this course over")
  tab.click("Start over")
}

pub fn clear_holes(tab: BrowserTab) {
  tab.click("Start this course over")
  tab.click("Clear the holes only")
}

pub fn strokes(tab: BrowserTab) -> Text { tab.texts(css(".strokes li:not(.vacant)")).join(" ") }

// The holes solved, the total, and how that stands to par.
pub fn totals(tab: BrowserTab) -> List<Text> { tab.texts(css(".totals dd")) }

// The best, and the mark if the round is borrowed.
pub fn best_line(tab: BrowserTab) -> List<Text> { tab.texts(css(".best-round > :not(button)")) }

pub fn standing(tab: BrowserTab, hole: Int) -> Text { tab.name_of(css(miniature(hole))) }

pub fn set_swing(tab: BrowserTab, number: Int, aim: Int, strength: Int) {
  tab.click("Adjust swing {number}")
  tab.type("Aim", "{aim}")
  tab.type("Strength", "{strength}")
}

pub fn swings(tab: BrowserTab) -> List<Text> { tab.texts(css(".choice span")) }

// How the three swings read before any is changed.
pub const untouched: List<Text> = ["30° · 30", "150° · 45", "270° · 60"]

pub fn question(tab: BrowserTab) -> List<Text> { tab.texts(css("dialog h2, dialog p")) }

pub const undo_warning = "Undo gives your round back only until you reload or close this tab."
pub const clearing_offer = "“Clear the holes only” keeps your three swings."

// Presses each of the game's keys behind a dialog, which is opened afresh for each.
pub fn expect_keys_do_nothing(tab: BrowserTab, open: fn(), close: fn()) {
  before = tab.screen()
  for command in keys.commands {
    open()
    tab.press(command.keys.replace("mod", "ctrl"))
    close()
    expect tab.screen() == before
  }
}

pub fn saved_text(tab: BrowserTab, key: Str) -> Text { tab.stored(:local, key) else "" }
