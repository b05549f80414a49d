import test_tabs { css, open_blank_tab, open_tab }
import ./player {
  best_line, borrow, clear_holes, open_with_the_43, play_lists, replay_hole, saved_text, set_aim,
  set_swing, start_over, strokes, swings, the_43, totals,
}

with test_tabs

const new_best = "A new best: 42, down from 43."

test "a finished round becomes the best, a lower one beats it, and Undo doesn't take it away" {
  set_time_limit(2m)
  tab = open_tab("/")
  play_lists(tab, the_43[..the_43.size - 1])
  expect best_line(tab) == ["No best yet"]
  tab.press("3")
  expect best_line(tab) == ["Best 43"] and not tab.has_text(css(".news"), "new best")
  replay_hole(tab, 3, [2, 2, 2, 3])
  expect best_line(tab) == ["Best 42"] and tab.is_visible(new_best)
  expect tab.is_visible("All nine in 42 strokes! Can you get down to 28?")
  for _ in 0..5 { tab.click("Undo") }
  expect strokes(tab) == "1 1 1 1 3" and not tab.is_visible(new_best)
  tab.reload()
  expect totals(tab)[1] == "43" and best_line(tab) == ["Best 42"]
}

// Neither round is left finished, so each best can only have come from the save.
test "each course keeps a best of its own" {
  set_time_limit(2m)
  tab = open_tab("/")
  play_lists(tab, the_43)
  set_aim(tab, 1, 31)
  tab.click("Next course")
  play_lists(tab, "1311 21121 23112 3211 11223 321113 12123 11311 23233")
  expect totals(tab)[..2] == ["9 of 9", "44"]
  clear_holes(tab)
  tab.reload()
  expect tab.is_visible("Course 2") and totals(tab)[0] == "0 of 9" and best_line(tab) == ["Best 44"]
  tab.click("Previous course")
  expect totals(tab)[..2] == ["6 of 9", "28"] and best_line(tab) == ["Best 43"]
}

test "a new best is announced only until the round is changed or left" {
  tab = open_with_the_43()
  replay_hole(tab, 3, [2, 2, 2, 3])
  expect tab.is_visible(new_best)
  steps: List<List<Text>> = [["Undo", "Redo"], ["Next course", "Previous course"]]
  for button in each(steps) {
    tab.click(button)
    expect not tab.is_visible(new_best)
  }
}

test "a swing that's still held doesn't count" {
  tab = open_tab("/")
  set_aim(tab, 1, 31)
  play_lists(tab, the_43)
  expect totals(tab)[..2] == ["6 of 9", "28"]
  tab.click("Adjust swing 1")
  tab.key_down("left")
  expect swings(tab)[0] == "30° · 30" and totals(tab)[..2] == ["9 of 9", "43"]
  expect best_line(tab) == ["No best yet"]
  tab.reload()
  expect totals(tab)[0] == "6 of 9" and best_line(tab) == ["No best yet"]
  set_aim(tab, 1, 30)
  expect best_line(tab) == ["Best 43"]
}

test "the designer's solution neither becomes the best nor takes it away" {
  tab = open_with_the_43()
  borrow(tab, "Show the whole solution")
  expect tab.is_visible("All nine in 28 strokes, with borrowed swings.")
  expect best_line(tab) == ["Best 43", "Round borrowed"]
  for aim in [52, 51] { set_aim(tab, 1, aim) }
  tab.reload()
  expect totals(tab)[1] == "28" and best_line(tab) == ["Best 43", "Round borrowed"]
  start_over(tab)
  expect totals(tab)[0] == "0 of 9" and best_line(tab) == ["Best 43"]
  tab.click("Undo")
  expect totals(tab)[1] == "28" and best_line(tab) == ["Best 43", "Round borrowed"]
}

test "a borrowed round isn't a best even with the player's swings, and the designer's can be" {
  set_time_limit(2m)
  tab = open_tab("/")
  borrow(tab, "Borrow swing 1")
  set_swing(tab, 1, 30, 30)
  play_lists(tab, the_43)
  expect totals(tab)[0] == "9 of 9" and best_line(tab) == ["No best yet", "Round borrowed"]
  start_over(tab)
  set_swing(tab, 1, 51, 29)
  set_swing(tab, 2, 145, 72)
  set_swing(tab, 3, 284, 46)
  play_lists(tab, "32 12 311 122 121 1211 233 3223 2331")
  expect best_line(tab) == ["Best 28"]
  tab.reload()
  expect best_line(tab) == ["Best 28"]
}

test "a best is saved as three swings and nine lists, and one that doesn't finish is none" {
  tab = open_with_the_43()
  set_aim(tab, 1, 31)
  saved = saved_text(tab, "bests")
  expect saved
    == `{"bests":[[1,{"swings":{"first":{"aim":30,"strength":30},`
      + `"second":{"aim":150,"strength":45},"third":{"aim":270,"strength":60}},`
      + `"plans":[[1,1,2,2],[3,2,2],[1,1,1,1,3],[2,2,2,1,1,3],[1,2,1,2,1],[1,1,1,2,1],`
      + `[1,3,1,1],[1,1,2,3,3],[3,2,3,1,3,3]]}]]}`

  tab.store(:local, "bests", saved.replace("[1,1,2,2]", "[1,1,2]"))
  tab.reload()
  expect totals(tab)[0] == "6 of 9" and best_line(tab) == ["No best yet"]
  expect tab.count(css(".notice")) == 0
  set_aim(tab, 1, 30)
  expect tab.stored(:local, "bests") == saved
}

test "of two rounds that are finished at the same moment, the lower stands" {
  tab = open_with_the_43()
  (rounds, bests) = (saved_text(tab, "rounds"), saved_text(tab, "bests"))
  (mine, theirs) = each([([2, 2, 2, 3][..], "[1,1,1,1,3]"), ([1, 1, 1, 1, 3][..], "[2,2,2,3]")])
  replay_hole(tab, 3, mine[..mine.size - 1])
  tab.store(:local, "rounds", rounds.replace("[1,1,1,1,3]", theirs), is_heard: false)
  tab.store(:local, "bests", bests.replace("[1,1,1,1,3]", theirs), is_heard: false)
  tab.press("3")
  expect best_line(tab) == ["Best 42"]
  start_over(tab)
  tab.reload()
  expect best_line(tab) == ["Best 42"]
}

// The game wrote this before it had bests, with the 43 on course 1 and the solution on course 7.
const old_save = `{"rounds":[[1,{"swings":{"first":{"aim":30,"strength":30},`
  + `"second":{"aim":150,"strength":45},"third":{"aim":270,"strength":60}},`
  + `"plans":[[1,1,2,2],[3,2,2],[1,1,1,1,3],[2,2,2,1,1,3],[1,2,1,2,1],[1,1,1,2,1],`
  + `[1,3,1,1],[1,1,2,3,3],[3,2,3,1,3,3]]}],[7,{"swings":{"first":{"aim":314,"strength":29},`
  + `"second":{"aim":47,"strength":42},"third":{"aim":170,"strength":77}},`
  + `"plans":[[1,3],[1,3],[3,2,1],[3,2,2],[1,2,1],[1,3,1,1],[3,2,3],[2,3,3,2],[1,3,3,2]]}]],`
  + `"last_played":7}`

test "an old save's finished round is its best, unless it has the designer's swings" {
  tab = open_blank_tab()
  tab.store(:local, "rounds", old_save)
  tab.visit("/?course=1")
  expect best_line(tab) == ["Best 43"] and tab.count(css(".notice")) == 0
  start_over(tab)
  tab.reload()
  expect totals(tab)[0] == "0 of 9" and best_line(tab) == ["Best 43"]
  tab.visit("/?course=7")
  expect totals(tab)[0] == "9 of 9" and best_line(tab) == ["No best yet", "Round borrowed"]
  tab.press("right")
  tab.reload()
  expect best_line(tab) == ["No best yet", "Round borrowed"]
}

test "a new best lasts for the visit, and no longer, when nothing can be saved" {
  tab = open_with_the_43()
  tab.set_storage_full(true)
  replay_hole(tab, 3, [2, 2, 2, 3])
  start_over(tab)
  tab.press("1")
  expect totals(tab)[0] == "0 of 9" and best_line(tab) == ["Best 42"]
  tab.reload()
  expect best_line(tab) == ["Best 43"]
}
