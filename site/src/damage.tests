// What a player is told when the page opens on a damaged save.
import test_tabs { BrowserTab, css, open_tab, wait }
import ./fixtures { Smudge, smudged }
import ./player {
  best_line, open_with_the_43, play, saved_text, set_aim, solve_three, strokes, totals,
}

with test_tabs

const notice = "Some saved rounds couldn't be read, so those courses start afresh."
const bests_notice = "Some saved bests couldn't be read, so they no longer count."
const both_notice = "Some saved rounds and bests couldn't be read, so they no longer count."

fn reload_with(tab: BrowserTab, text: Str) {
  tab.store(:local, "rounds", text)
  tab.reload()
}

test "a save that can't be read is mentioned until the notice is dismissed" {
  tab = open_tab("/")
  expect not tab.is_visible(notice)
  solve_three(tab)
  reload_with(tab, "oops")
  expect totals(tab)[0] == "0 of 9" and tab.is_visible(notice)
  play(tab, 1, [1])
  tab.click("Next course")
  tab.back()
  wait(10m)
  expect tab.is_visible(notice)
  tab.click("Dismiss")
  expect not tab.is_visible(notice)
  tab.reload()
  expect strokes(tab) == "1" and not tab.is_visible(notice)
}

test "a damaged round is mentioned even if it's another course's" {
  tab = open_tab("/?course=2")
  play(tab, 1, [3, 3])
  tab.click("Previous course")
  solve_three(tab)
  sound = saved_text(tab, "rounds")
  reload_with(tab, sound.replace("[3,3]", "[3,4]"))
  expect totals(tab)[0] == "3 of 9" and tab.is_visible(notice)
  reload_with(tab, sound)
  expect totals(tab)[0] == "3 of 9" and not tab.is_visible(notice)
}

// Each round has a stroke and a changed swing, so no smudge can turn it into a sound, blank one.
fn open_with_two_rounds() -> BrowserTab {
  tab = open_tab("/")
  for key in ["right", "1"] { tab.press(key) }
  tab.click("Next course")
  for key in ["right", "2"] { tab.press(key) }
  tab
}

fn expect_told_of_any_loss(tab: BrowserTab, text: Str) {
  reload_with(tab, text)
  is_told = tab.is_visible(notice)
  var kept = 0
  for course in 1..=2 {
    tab.visit("/?course={course}")
    if tab.is_enabled("Start this course over") { kept += 1 }
  }

  expect is_told == (kept < 2)
}

test "the notice shows just when a course has lost its round" {
  set_time_limit(2m)
  tab = open_with_two_rounds()
  sound = saved_text(tab, "rounds")
  at = each(0, sound.size * 3 / 4, sound.size - 5)
  expect_told_of_any_loss(tab, smudged(sound, at, 1, each(Smudge.all)))
}

test "the notice also shows just then if the damage leaves good JSON" {
  set_time_limit(2m)
  tab = open_with_two_rounds()
  sound = saved_text(tab, "rounds")
  damaged = each([
    `{}`,
    `null`,
    `{"rounds":null}`,
    sound.replace(`"rounds"`, `"hounds"`),
    sound.replace(`"aim":31`, `"aim":360`),
    sound.replace(`[2,{`, `[1000,{`),
    sound.replace(`[2,{`, `[1,{`),
    sound.replace(`"last_played":2`, `"last_played":0`),
    sound.replace(`"last_played"`, `"lost_played"`),
  ])
  expect damaged != sound
  expect_told_of_any_loss(tab, damaged)
}

// The round has 6 of 9 solved, and the best is 43.
fn open_with_a_best() -> BrowserTab {
  tab = open_with_the_43()
  set_aim(tab, 1, 31)
  tab
}

fn notices(tab: BrowserTab) -> List<Text> { tab.texts(css(".notice p")) }

test "a damaged round doesn't cost the best, nor a damaged best the round" {
  set_time_limit(2m)
  tab = open_with_a_best()
  damage = each("[1,1,2,4]", "[1,1,2,x]")
  (hits_round, hits_best) = each([(true, false), (false, true), (true, true)])
  for (key, is_hit) in [("rounds", hits_round), ("bests", hits_best)] {
    if is_hit {
      tab.store(:local, key, saved_text(tab, key).replace("[1,1,2,2]", damage))
    }
  }

  expected: List<Text> = [
    if not hits_best { notice } else if hits_round { both_notice } else { bests_notice },
  ]
  best = if hits_best { "No best yet" } else { "Best 43" }
  tab.reload()
  expect totals(tab)[0] == if hits_round { "0 of 9" } else { "6 of 9" }
  expect best_line(tab) == [best] and notices(tab) == expected

  // A move replaces the damaged text, and keeps what could be read.
  set_aim(tab, 1, 32)
  tab.reload()
  expect best_line(tab) == [best] and notices(tab) == []
}

test "a damaged best costs no other course its best, and its text is kept" {
  tab = open_with_a_best()
  damaged = saved_text(tab, "bests").replace("}]]}", `}],[2,{"plans":[[4]]}]]}`)
  tab.store(:local, "bests", damaged)
  tab.reload()
  expect best_line(tab) == ["Best 43"] and notices(tab) == [bests_notice]
  set_aim(tab, 1, 32)
  tab.reload()
  expect best_line(tab) == ["Best 43"] and tab.stored(:local, "bests.replaced") == damaged
}

test "bests that can't be read at all are mentioned at each reload, until a move replaces them" {
  tab = open_with_a_best()
  tab.store(:local, "bests", "oops")
  tab.reload()
  expect notices(tab) == [bests_notice]
  expect totals(tab) == ["6 of 9", "28", "+10"] and best_line(tab) == ["No best yet"]
  tab.click("Dismiss")
  tab.reload()
  expect notices(tab) == [bests_notice]
  set_aim(tab, 1, 32)
  tab.reload()
  expect notices(tab) == [] and totals(tab) == ["5 of 9", "24", "+8"]
  expect saved_text(tab, "bests.replaced") == "oops"
}

test "two bests for one course are mentioned, and the later is read even if it's worse" {
  tab = open_with_a_best()
  saved = saved_text(tab, "bests")
  entry = saved[`{"bests":[`.size..saved.size - "]}".size]
  the_42 = entry.replace("[1,1,1,1,3]", "[2,2,2,3]")
  tab.store(:local, "bests", saved.replace(entry, "{the_42},{entry}"))
  tab.reload()
  expect the_42 != entry and notices(tab) == [bests_notice] and best_line(tab) == ["Best 43"]
}

test "a damaged note of the last course opens the first, and isn't mentioned" {
  tab = open_tab("/?course=2")
  play(tab, 1, [1, 3, 1, 1])
  tab.store(
    :local,
    "rounds",
    saved_text(tab, "rounds").replace(`"last_played":2`, `"last_played":0`),
  )
  tab.visit("/")
  expect tab.is_visible("Course 1") and notices(tab) == []
  tab.click("Next course")
  expect totals(tab) == ["1 of 9", "4", "+2"]
}

test "the notice fits a phone and a laptop, and covers none of the game" {
  tab = open_tab("/")
  reload_with(tab, "oops")
  tab.resize(each(340, 1440), 800)
  box = tab.bounding_box(css(".notice"))
  expect not tab.overflows_horizontally(css("html"))
  expect [".masthead", "main"].all(part => not box.overlaps(tab.bounding_box(css(part))))
}
