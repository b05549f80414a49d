import test_tabs { BrowserTab, css, open_tab }
import ./player {
  miniature, play, saved_text, set_swing, solve_three, standing, strokes, swings, totals,
}

with test_tabs

test "a round is still there after a reload, which opens its first unsolved hole" {
  tab = open_tab("/")
  solve_three(tab)
  set_swing(tab, 3, 90, 5)
  tab.reload()
  expect totals(tab) == ["1 of 9", "4", "+2"] and swings(tab)[2] == "90° · 5"
  expect tab.texts(css(".stage h2")) == ["Hole 2 The Gate"] and strokes(tab) == "3 2 2"
}

test "only swings, lists of swing numbers and the mark of borrowing are saved" {
  tab = open_tab("/")
  play(tab, 2, [3, 2, 2])
  saved = saved_text(tab, "rounds")
  expect saved
    == `{"rounds":[[1,{"swings":{"first":{"aim":30,"strength":30},`
      + `"second":{"aim":150,"strength":45},"third":{"aim":270,"strength":60}},`
      + `"plans":[[],[3,2,2],[],[],[],[],[],[],[]],"is_borrowed":false}]],"last_played":1}`

  // A saved list is replayed, and not trusted.
  tab.store(:local, "rounds", saved.replace("[3,2,2]", "[3,2,1]"))
  expect totals(tab) == ["0 of 9", "0", "Even"]
}

test "each course has its own address and its own round" {
  tab = open_tab("/")
  expect tab.address() == "/?course=1" and tab.is_disabled("Previous course")
  solve_three(tab)
  tab.click("Next course")
  expect tab.address() == "/?course=2" and tab.is_visible("Course 2")
  expect totals(tab) == ["0 of 9", "0", "Even"] and tab.count(css(".lost")) == 0
  set_swing(tab, 1, 10, 10)
  tab.back()
  expect totals(tab) == ["3 of 9", "12", "+5"] and swings(tab)[0] == "30° · 30"
  expect open_tab("/").is_visible("Course 2")
}

test "an address with no such course opens the first" {
  tab = open_tab("/?course={each("0", "1000", "links", "")}")
  expect tab.is_visible("Course 1") and tab.address() == "/?course=1"
}

test "two tabs that take turns don't lose each other's strokes" {
  (one, other, elsewhere) = (open_tab("/"), open_tab("/"), open_tab("/?course=7"))
  play(one, 1, [1, 1])
  play(elsewhere, 1, [3])
  play(other, 1, [2, 2])
  expect totals(one) == ["1 of 9", "4", "+2"] and one.is_visible("Course 1")
  expect strokes(elsewhere) == "3"
}

// Plays hole 1 and weakens swing 3 as another tab would, at the same moment as this tab's next
// move.
fn play_elsewhere_unheard(tab: BrowserTab) {
  theirs = saved_text(tab, "rounds")
    .replace(`"plans":[[],`, `"plans":[[1,1,2,2],`)
    .replace(`"strength":60`, `"strength":59`)
  tab.store(:local, "rounds", theirs, is_heard: false)
}

test "two tabs that play at the same moment both keep their work" {
  tab = open_tab("/")
  play(tab, 4, [2])
  play_elsewhere_unheard(tab)
  play(tab, 4, [3])
  expect tab.texts(css(".wall .number")) == ["1", "1", "2", "2", "2", "3"]
  expect totals(tab) == ["1 of 9", "4", "+2"] and swings(tab)[2] == "270° · 59"
  expect tab.is_disabled("Undo")
}

test "a move can't erase what another tab saved at the same moment" {
  tab = open_tab("/")
  play(tab, 4, [2])
  play(tab, 1, [])
  play_elsewhere_unheard(tab)
  button = each("Play swing 3", "Undo", "Start this course over")
  tab.click(button)
  if button == "Start this course over" { tab.click("Start over") }
  expect tab.texts(css("{miniature(1)} .number")) == ["1", "1", "2", "2"]
  expect swings(tab)[2] == "270° · 59"
  expect tab.is_disabled("Undo") and tab.is_disabled("Redo")
}

test "the game can be played when what's saved is damaged" {
  tab = open_tab("/")
  tab.store(:local, "rounds", `{"rounds":[[1,{"plans":[[4]]}]]}`)
  tab.reload()
  play(tab, 1, [1, 1, 2, 2])
  expect totals(tab)[0] == "1 of 9"
}

test "a damaged round costs no other course its round, and its text is kept" {
  tab = open_tab("/")
  solve_three(tab)
  damaged =
    saved_text(tab, "rounds").replace(`}]],"last_played"`, `}],[2,{"plans":[[4]]}]],"last_played"`)
  expect damaged != saved_text(tab, "rounds")
  tab.store(:local, "rounds", damaged)
  tab.reload()
  expect totals(tab) == ["3 of 9", "12", "+5"]
  play(tab, 4, [1])
  tab.reload()
  expect totals(tab) == ["3 of 9", "12", "+5"] and strokes(tab) == "1"
  expect tab.stored(:local, "rounds.replaced") == damaged

  tab.click("Next course")
  play(tab, 1, [2])
  tab.reload()
  expect tab.texts(css(".wall .number")) == ["2"]
}

test "a save that can't be read at all is set aside before it's replaced" {
  tab = open_tab("/")
  solve_three(tab)
  cut_short = saved_text(tab, "rounds").first_bytes(100)
  tab.store(:local, "rounds", cut_short)
  tab.reload()
  play(tab, 4, [1])
  expect tab.texts(css(".wall .number")) == ["1"]
  expect tab.stored(:local, "rounds.unread") == cut_short
}

test "the game can be played when nothing can be saved" {
  tab = open_tab("/")
  tab.set_storage_full(true)
  solve_three(tab)
  expect totals(tab)[0] == "3 of 9"
}

test "a list that solved a hole on one course isn't called lost on another" {
  tab = open_tab("/")
  solve_three(tab)
  tab.click("Next course")
  play(tab, 2, [3, 2, 2])
  expect standing(tab, 2) == "Hole 2, par 2, not solved"
}
