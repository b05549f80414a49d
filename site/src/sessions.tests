// Plays generated sessions on the page and on a plain model of README.md's rules, and compares all
// that's shown and saved after each step. The model shares only the courses and a single stroke's
// physics with the game.
import json
import test_tabs { BrowserTab, css, open_blank_tab, open_tab, wait }
import ./course { Course }
import ./designer { design }
import ./drawing { trail }
import ./player { best_line, borrow, miniature, saved_text, standing, strokes, swings, totals }
import ./shot { Shot, hit }
import ./swing { Swing, SwingNumber, swing_numbers }

with test_tabs

// Few holes, so that steps often meet.
type Near = Int where 0 <= it < 3

type Step =
  | play(Near, SwingNumber)
  | take_back(Near)
  | hold_arrow(SwingNumber)
  | let_go
  | turn(SwingNumber)
  | turn_back(SwingNumber)
  | undo
  | redo
  | start_over
  | clear_holes
  | think_better
  | take_back_elsewhere(Near)
  | turn_elsewhere(SwingNumber)
  | turn_other_course_elsewhere(SwingNumber)
  | reload
  | switch_course
  | borrow(SwingNumber)
  | show_solution
  | back_to_best
  | replay(Near)

type Steps = List<Step> where it.size <= 14

data Card { swings: List<Swing>, lists: List<List<Int>>, is_borrowed: Bool = false }

const blank = Card {
  swings: [
    Swing { aim: 30, strength: 30 },
    Swing { aim: 150, strength: 45 },
    Swing { aim: 270, strength: 60 },
  ],
  lists: [[], [], [], [], [], [], [], [], []],
}

// On course 1, three holes are solved, and one is begun.
const begun = Card {
  ..blank,
  lists: [[1, 1, 2, 2], [3, 2, 2], [1, 1, 1, 1, 3], [], [2, 1], [], [], [], []],
}

// On course 1 this comes to 43.
const finished = Card {
  ..blank,
  lists: [
    [1, 1, 2, 2],
    [3, 2, 2],
    [1, 1, 1, 1, 3],
    [2, 2, 2, 1, 1, 3],
    [1, 2, 1, 2, 1],
    [1, 1, 1, 2, 1],
    [1, 3, 1, 1],
    [1, 1, 2, 3, 3],
    [3, 2, 3, 1, 3, 3],
  ],
}

// Replaying its first three holes with these makes a tie, the same round, and a better one.
const other_lists: List<List<SwingNumber>> = [[2, 1, 1, 2], [3, 2, 2], [2, 2, 2, 3]]

// `held` is a swing that's being changed, which is shown but isn't yet saved. Each course has its
// own `past`, `future` and best. `beaten` is the total that the last change beat, with its round.
data Model {
  courses: List<Course>,
  course: Int = 0,
  saved: List<Card>,
  bests: List<Card?> = [none, none],
  beaten: (Int, Card)? = none,
  held: (Int, Swing)? = none,
  is_arrow_down: Bool = false,
  past: List<List<Card>> = [[], []],
  future: List<List<Card>> = [[], []],
  solved_by: Map<Int, List<Int>> = Map(),
}

fn Model.shown(self) -> Card {
  var card = copy @saved[@course]
  if @held is some((number, swing)) { card.swings[number - 1] = swing }
  card
}

fn Model.shots(self, card: Card, index: Int) -> List<Shot> { @shots_on(@course, card, index) }

fn Model.shots_on(self, course: Int, card: Card, index: Int) -> List<Shot> {
  hole = @courses[course].holes[index]
  var shots = List<Shot>()
  for number in card.lists[index] {
    if shots.last()?.is_holed == true { break }
    shots.push(hit(hole, shots.last()?.end else hole.tee, card.swings[number - 1]))
  }

  shots
}

fn Model.is_solved(self, card: Card, index: Int) -> Bool {
  @shots(card, index).last()?.is_holed == true
}

// A round has a total here only if all nine holes are solved.
fn Model.total(self, course: Int, card: Card) -> Int? {
  var total = 0
  for index in 0..9 {
    shots = @shots_on(course, card, index)
    if shots.last()?.is_holed != true { return none }
    total += shots.size
  }

  total
}

fn Model.best_total(self, course: Int) -> Int? { @total(course, try @bests[course]) }

fn Model.store(edit self, course: Int, card: Card) {
  @saved[course] = card
  total = @total(course, card) else return
  if not card.is_borrowed and total < (@best_total(course) else 1000) { @bests[course] = card }
}

fn Model.save(edit self, card: Card) {
  was = @best_total(@course)
  @store(copy @course, card)
  @beaten = if was is some(total) and @best_total(@course) != total { (total, card) } else { none }
  @held = none
}

fn Model.change_to(edit self, card: Card) {
  if card != @saved[@course] {
    @past[@course].push(@saved[@course])
    @future[@course].clear()
  }

  @save(card)
}

fn Model.let_go(edit self) {
  if @held is not none { @change_to(@shown()) }
}

// One Undo has to give back the round that was showing, with any swing that was held.
fn Model.replace_with(edit self, card: Card) {
  @let_go()
  @note_solutions()
  @change_to(card)
}

fn Model.note_solutions(edit self) {
  for index in 0..9 {
    if @is_solved(@saved[@course], index) { @solved_by[index] = @saved[@course].lists[index] }
  }
}

fn Model.taken_back(self, take card: Card, index: Int) -> Card {
  card.lists[index].truncate(max(@shots(card, index).size - 1, 0))
  card
}

fn turned(take card: Card, number: Int, degrees: Int) -> Card {
  card.swings[number - 1].aim = (card.swings[number - 1].aim + 360 + degrees) % 360
  card
}

fn Model.hear_of(edit self, course: Int, card: Card) {
  if card != @saved[course] { (@past[course], @future[course]) = ([], []) }
  @store(course, card)
}

fn Model.turn_elsewhere(edit self, course: Int, number: Int) {
  other = open_tab("/?course={course + 1}")
  @hear_of(course, turned(@saved[course], number, -8))
  set_aim(other, number, @saved[course])
  other.close()
}

fn Model.open(edit self, course: Int) {
  (@course, @held, @beaten, @solved_by) = (course, none, none, Map())
}

fn Model.solution(self) -> Card {
  course = @courses[@course]
  Card {
    swings: swing_numbers.map(number => course.designer_swings.get(number)),
    lists: course.designer_plans.map(plan => plan.map(number => Int(number))),
    is_borrowed: true,
  }
}

fn Model.can_clear(self) -> Bool { @shown().lists != blank.lists }

fn Model.can_go_back(self) -> Bool { @bests[@course] is some(best) and best != @shown() }

fn press(tab: BrowserTab, index: Int, key: Str) {
  tab.click(css(miniature(index + 1)))
  tab.press(key)
}

fn set_aim(tab: BrowserTab, number: Int, card: Card) {
  tab.click("Adjust swing {number}")
  tab.type("Aim", "{card.swings[number - 1].aim}")
}

// Nothing changes until the question is answered, whatever keys are pressed meanwhile.
fn Model.ask_to_start_over(self, tab: BrowserTab) {
  tab.click("Start this course over")
  for key in ["1", "backspace", "ctrl+z"] { tab.press(key) }
  expect tab.texts(css("dialog h2")) == ["Start course {@course + 1} over?"]
  expect tab.is_visible("Clear the holes only") == @can_clear()
  expect saved_text(tab, "rounds").starts_with(@saved_rounds())
}

fn Model.take_step(edit self, tab: BrowserTab, step: Step) {
  match step {
    :play(index, number) => {
      press(tab, index, "{number}")
      var card = @shown()
      if card.lists[index].size < 6 and not @is_solved(card, index) {
        card.lists[index].push(number)
        @change_to(card)
      }
    }
    :take_back(index) => {
      press(tab, index, "backspace")
      @change_to(@taken_back(@shown(), index))
    }
    :hold_arrow(number) => {
      @take_step(tab, :let_go)
      tab.click("Adjust swing {number}")
      tab.key_down("right")
      @is_arrow_down = true
      for _ in 1..8 { tab.key_repeat("right") }
      @held = (number, turned(@shown(), number, 8).swings[number - 1])
    }
    :let_go => if @is_arrow_down {
      tab.key_up("right")
      @is_arrow_down = false
      @let_go()
    }
    :turn(number) | :turn_back(number) => {
      @let_go()
      @note_solutions()
      @change_to(turned(@shown(), number, if step is :turn(_) { 8 } else { -8 }))
      set_aim(tab, number, @shown())
    }
    :undo => {
      press(tab, 0, "ctrl+z")
      @let_go()
      card = @past[@course].pop() else return
      @future[@course].push(@shown())
      @save(card)
    }
    :redo => {
      press(tab, 0, "ctrl+shift+z")
      @let_go()
      card = @future[@course].pop() else return
      @past[@course].push(@shown())
      @save(card)
    }
    :start_over => if @shown() != blank {
      @ask_to_start_over(tab)
      tab.click("Start over")
      @replace_with(blank)
    }
    :clear_holes => if @can_clear() {
      @ask_to_start_over(tab)
      tab.click("Clear the holes only")
      expect tab.attribute(css(miniature(1)), "aria-current") == "true"
      @replace_with(Card { ..@shown(), lists: blank.lists })
    }
    :think_better => if @shown() != blank {
      @ask_to_start_over(tab)
      tab.click("Keep my round")
    }
    :take_back_elsewhere(index) => {
      other = open_tab(tab.address())
      press(other, index, "backspace")
      other.close()
      @hear_of(copy @course, @taken_back(@saved[@course], index))
    }
    :turn_elsewhere(number) => @turn_elsewhere(copy @course, number)
    :turn_other_course_elsewhere(number) => @turn_elsewhere(1 - @course, number)
    :reload => {
      tab.reload()
      @open(copy @course)
      (@past, @future) = ([[], []], [[], []])
    }
    :switch_course => {
      tab.click(if @course == 0 { "Next course" } else { "Previous course" })
      @open(1 - @course)
    }
    :borrow(number) => if @shown().swings[number - 1] != @solution().swings[number - 1] {
      borrow(tab, "Borrow swing {number}")
      var card = Card { ..@shown(), is_borrowed: true }
      card.swings[number - 1] = @solution().swings[number - 1]
      @replace_with(card)
    }
    :show_solution => {
      borrow(tab, "Show the whole solution")
      @replace_with(@solution())
    }
    :back_to_best => if @can_go_back() and copy @bests[@course] is some(best) {
      tab.click("Back to my best")
      tab.click("Bring it back")
      @replace_with(best)
    }
    :replay(index) => {
      while not @shown().lists[index].is_empty() { @take_step(tab, :take_back(index)) }
      for number in other_lists[index] { @take_step(tab, :play(index, number)) }
    }
  }
}

fn Model.saved_rounds(self) -> Text {
  var rounds = List<Text>()
  for index, card in @saved {
    rounds.push(
      json.fill(
        `[?,{"swings":{"first":?,"second":?,"third":?},"plans":?,"is_borrowed":?}]`,
        index + 1,
        card.swings[0],
        card.swings[1],
        card.swings[2],
        card.lists,
        card.is_borrowed,
      )
    )
  }

  `{"rounds":[` + rounds.join(",") + "],"
}

fn Model.expect_picture(self, tab: BrowserTab, picture: Str, index: Int) {
  shots = @shots(@shown(), index)
  expect tab.count(css("{picture} .trail")) == shots.size
  for stroke, shot in shots {
    drawn = css("{picture} .trail.swing-{@shown().lists[index][stroke]}[points='{trail(shot)}']")
    expect tab.count(drawn) > 0
  }
}

fn Model.expect_best(self, tab: BrowserTab) {
  best = @best_total(@course)
  var line: List<Text> = [if best is some(total) { "Best {total}" } else { "No best yet" }]
  if @shown().is_borrowed { line.push("Round borrowed") }
  expect best_line(tab) == line and tab.is_enabled("Back to my best") == @can_go_back()
  if @beaten is some((was, card)) and card == @shown() and card == @bests[@course] {
    expect tab.is_visible("A new best: {best else 0}, down from {was}.")
  } else {
    expect not tab.has_text(css(".news"), "new best")
  }
}

fn Model.expect_shown(self, tab: BrowserTab) {
  @expect_best(tab)
  card = @shown()
  var solved = 0, total = 0, over = 0
  for index in 0..9 {
    (par, taken) = (@courses[@course].designer_plans[index].size, @shots(card, index).size)
    state = if @is_solved(card, index) {
      (solved, total, over) = (solved + 1, total + taken, over + taken - par)
      "solved in {taken}"
    } else if @solved_by.get(index) == card.lists[index] {
      "no longer solved"
    } else if taken > 0 {
      "not solved"
    } else {
      "not played"
    }

    expect standing(tab, index + 1) == "Hole {index + 1}, par {par}, {state}"
    @expect_picture(tab, miniature(index + 1), index)
    if tab.attribute(css(miniature(index + 1)), "aria-current") == "true" {
      @expect_picture(tab, ".stage", index)
      expect strokes(tab) == card.lists[index].map(number => "{number}").join(" ")
    }
  }

  to_par = if over == 0 { "Even" } else if over > 0 { "+{over}" } else { "−{-over}" }
  expect totals(tab) == ["{solved} of 9", "{total}", to_par]
  expect tab.texts(css(".wall .number")) == card.lists.flat_map(list => list.map(n => "{n}"))
  expect swings(tab) == card.swings.map(swing => "{swing.aim}° · {swing.strength}")
  expect tab.is_disabled("Undo") == @past[@course].is_empty()
  expect tab.is_disabled("Redo") == @future[@course].is_empty()
  expect saved_text(tab, "rounds").starts_with(@saved_rounds())
}

fn run_session(steps: [Step], first: Card = begun) {
  var model = Model { courses: [design(1), design(2)], saved: [first, begun] }
  model.store(0, first)
  tab = open_blank_tab()
  tab.store(:local, "rounds", model.saved_rounds() + `"last_played":1}`)
  tab.visit("/")
  tab.set_frame_rate(1)
  model.note_solutions()
  for step in steps {
    model.take_step(tab, step)
    model.note_solutions()
    wait(4s)
    model.expect_shown(tab)
  }
}

test "the page agrees with a plain model of the rules" (steps: Steps) {
  set_time_limit(2m)
  run_session(steps)
}

test "the page agrees with the model when something else happens in the middle of a change" {
  set_time_limit(2m)
  interruption = each<Step>(
    :play(0, 1),
    :play(1, 1),
    :take_back(2),
    :undo,
    :redo,
    :start_over,
    :clear_holes,
    :think_better,
    :take_back_elsewhere(0),
    :turn_elsewhere(2),
    :turn_elsewhere(3),
    :turn_other_course_elsewhere(2),
    :reload,
    :switch_course,
    :borrow(1),
    :borrow(2),
    :show_solution,
  )
  run_session([:take_back(1), :hold_arrow(2), interruption, :let_go, :undo, :undo, :redo])
}

test "the page agrees with the model when something happens while a course is left" {
  set_time_limit(2m)
  meanwhile =
    each<Step>(:play(0, 1), :undo, :turn_elsewhere(1), :turn_other_course_elsewhere(1), :reload)
  run_session([
    :take_back(1),
    :start_over,
    :undo,
    :switch_course,
    meanwhile,
    :switch_course,
    :redo,
    :undo,
    :undo,
  ])
}

// These are the steps that most often finish a round, or bring a finished one back.
const best_steps: List<Step> = [
  :replay(0),
  :replay(2),
  :take_back(2),
  :turn(1),
  :turn_back(1),
  :hold_arrow(1),
  :let_go,
  :turn_elsewhere(1),
  :undo,
  :redo,
  :start_over,
  :clear_holes,
  :borrow(1),
  :show_solution,
  :back_to_best,
  :reload,
  :switch_course,
]

type Pick = Int where 0 <= it < best_steps.size
type Picks = List<Pick> where it.size <= 6

test "the page agrees with the model in sessions that begin with a finished round" (picks: Picks) {
  set_time_limit(2m)
  run_session(picks.map(pick => best_steps[pick]), first: finished)
}

test "the page agrees with the model when something happens just after a new best" {
  set_time_limit(2m)
  run_session([:replay(2), each(best_steps), :back_to_best, :undo, :undo], first: finished)
}
