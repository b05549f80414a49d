// The state of the game, and everything that a player can do to it.
import ./best { Best }
import ./course { CourseNumber, HoleIndex, hole_indexes }
import ./histories { Histories }
import ./locker
import ./losses { Solutions }
import ./motion
import ./round { Round, designers_round }
import ./route { replay }
import ./scorecard { Scorecard }
import ./swing { Swing, SwingNumber, swing_numbers }
import ./timing { duration, so_far }

pub var hole_index: HoleIndex = 0

// The swing that the controls adjust.
pub var selected: SwingNumber = 1

// What that swing is being changed to, while a drag or an arrow key holds it. It shows at once, but
// isn't saved until it's kept.
var held_swing: Swing? = none

// A drag notes this, so that it can stop if another swing or course is chosen meanwhile.
pub data Target { course: CourseNumber, number: SwingNumber }
pub live target = Target { course: locker.course_number, number: @selected }

var once_solved = Solutions()
var histories = Histories()

// A best that the last change made, and the total that it beat.
pub data NewBest { best: Best, beaten: Int }
var last_new_best: NewBest? = none

pub live course = locker.course

// `kept` is the round that's saved, and `round` is the one that shows, with any held swing.
pub live kept = locker.round
pub live round = if @held_swing is some(swing) { @kept.with_swing(@selected, swing) } else { @kept }
pub live card = Scorecard(@course, @round)
pub live kept_card = Scorecard(@course, @kept)

pub live best = locker.best
pub live is_at_best = @best?.round == @round

pub live new_best = if @is_at_best and @last_new_best?.best == @best {
  @last_new_best
} else {
  none
}

pub live lost_holes = @once_solved.lost_holes(@round, @card)

pub live hole = @course.holes[@hole_index]
pub live plan = @round.plans[@hole_index]
pub live route = @card.routes[@hole_index]
pub live is_rolling = motion.stroke_time is not none
pub live shown_route = if motion.stroke_time is some(time) { so_far(@route, time) } else { @route }
pub live can_play = @round.can_play(@course, @hole_index)
pub live can_undo = @histories.can_undo(locker.course_number, @kept)
pub live can_redo = @histories.can_redo(locker.course_number, @kept)
pub live selected_swing = @round.swings.get(@selected)

// What the views draw is the replay of the swings and lists that the player has now. Proofs can't
// read vars, so these are checked after the events of page tests.
tested claim @round.plans == locker.round.plans and @round.is_borrowed == locker.round.is_borrowed

tested claim every number in swing_numbers {
  @round.swings.get(number)
    == if number == @selected and @held_swing is some(swing) {
      swing
    } else {
      locker.round.swings.get(number)
    }
}

tested claim @card == Scorecard(@course, @round)
tested claim @kept_card == Scorecard(@course, locker.round)
tested claim @route == replay(@course.holes[@hole_index], @round.swings, @round.plans[@hole_index])
tested claim if @best is some(shown) { Best.of(@course, shown.round) == shown }
tested claim @is_rolling or @shown_route == @route

task open_course {
  restart on locker.course_number

  motion.stop()
  @held_swing = none
  @once_solved = Solutions()
  @last_new_best = none
  @hole_index = next_unsolved(from: 0) else 0
}

// This follows the saved round, so that it also sees the holes that another tab solves.
task note_solutions {
  restart on locker.course_number, @kept

  @once_solved.note(@kept, @kept_card)
}

// The first hole that isn't solved, going round the course from this one.
pub fn next_unsolved(from: Int) -> HoleIndex? {
  unsolved = hole_indexes.filter(index => not @card.routes[index].is_holed)
  unsolved.first_where(index => index >= from) else unsolved.first()
}

// Makes a change that can be undone.
fn make_change(changed: Round) {
  if changed != @kept { @histories.record(locker.course_number, @kept, changed) }
  save(changed)
}

fn save(changed: Round) {
  motion.stop()
  to_beat = locker.save(changed)
  @last_new_best = if to_beat is some(was) and @best is some(now) and now.total < was.total {
    NewBest { best: now, beaten: was.total }
  } else {
    none
  }

  @held_swing = none
}

pub fn play_swing(number: SwingNumber) {
  if not @can_play { return }
  start = duration(@route.shots)
  var changed = copy @round
  changed.play(@course, @hole_index, number)
  make_change(changed)
  motion.roll_stroke(start, duration(@route.shots))
  if @card.is_complete() { replay_wall() }

  // A swing that no hole uses yet is the one that can be shaped without breaking anything.
  @selected =
    swing_numbers.first_where(other => @round.holes_using(other).is_empty()) else @selected
}

// Any strokes that were left over after the ball dropped go too.
pub fn take_back() { rewind(max(@route.shots.size - 1, 0)) }

pub fn rewind(strokes_kept: Size) {
  var changed = copy @round
  changed.rewind(@hole_index, strokes_kept)
  make_change(changed)
}

pub fn go_to(index: HoleIndex) {
  motion.stop()
  @hole_index = index
}

pub fn select(number: SwingNumber) {
  keep_held_swing()
  @selected = number
}

// Replays the course with the selected swing changed, until the change is kept or dropped.
pub fn hold_swing(swing: Swing) {
  claim never uses Storage.set

  motion.stop()
  @held_swing = if swing == @kept.swings.get(@selected) { none } else { swing }
}

pub fn keep_held_swing() {
  if @held_swing is none { return }
  make_change(@round)
  replay_wall()
}

fn replay_wall() {
  motion.replay_wall(@card.routes.map(each_route => duration(each_route.shots)).max() else 0.0)
}

pub fn drop_held_swing() {
  claim never uses Storage.set

  @held_swing = none
}

pub fn adjust(swing: Swing) {
  hold_swing(swing)
  keep_held_swing()
}

// A swing that's still held is kept first, as a change of its own, so that one Undo gives back the
// round that was showing. Keeping it may bring in another tab's work, so `replacement` is given the
// round as it is after that.
fn replace_round(replacement: fn(Round) -> Round) {
  keep_held_swing()
  make_change(replacement(@kept))
}

pub fn borrow_swing(number: SwingNumber) {
  replace_round(present => present.with_loan(@course, number))
  @selected = number
  replay_wall()
}

pub fn show_designers_round() {
  replace_round(_ => designers_round(@course))
  replay_wall()
}

pub fn start_over() {
  replace_round(_ => Round())
  (@hole_index, @selected) = (0, 1)
}

pub fn clear_holes() {
  replace_round(present => present.with_holes_cleared())
  @hole_index = 0
}

pub fn return_to_best() {
  // Keeping a held swing may make a new best, so the one that was asked about is read before that.
  asked_about = @best?.round else return
  replace_round(_ => asked_about)
  replay_wall()
}

pub fn undo_change() {
  keep_held_swing()
  if @histories.undo(locker.course_number, @kept) is some(earlier) { return_to(earlier) }
}

pub fn redo_change() {
  keep_held_swing()
  if @histories.redo(locker.course_number, @kept) is some(later) { return_to(later) }
}

// This shows the hole whose strokes are affected, so that nothing changes out of sight.
fn return_to(other: Round) {
  @hole_index =
    hole_indexes.first_where(index => other.plans[index] != @kept.plans[index]) else @hole_index
  save(other)
}
