// The state of the game, and everything that a player can do to it.
import ./course { HoleIndex, hole_count }
import ./designer { design }
import ./locker
import ./round { Round }
import ./route { Plan }
import ./scorecard { Scorecard }
import ./swing { Swing, SwingNumber, swing_numbers }

pub var hole_index: HoleIndex = 0

// The swing that the controls adjust, and what it's being changed to while a gesture is under way.
pub var selected: SwingNumber = 1
var draft: Swing? = none

// The list that was last seen to finish each hole. It's only for pointing out what a change broke.
var once_solved = Map<Int, Plan>()

pub live course = design(locker.course_number)
live kept = locker.round
pub live round = if @draft is some(swing) { @kept.with_swing(@selected, swing) } else { @kept }
pub live card = Scorecard(@course, @round)
live kept_card = Scorecard(@course, @kept)

pub live lost_holes = List.filled_by(hole_count, index => index).filter(is_lost)

pub live hole = @course.holes[@hole_index]
pub live plan = @round.plans[@hole_index]
pub live route = @card.routes[@hole_index]
pub live can_play = @round.can_play(@course, @hole_index)
pub live selected_swing = @round.swings.get(@selected)

task open_course {
  restart on locker.course_number

  @draft = none
  @once_solved = Map()
  @hole_index = next_unsolved(from: 0) else 0
}

// The first hole that isn't solved, going round the course from this one.
pub fn next_unsolved(from: Int) -> HoleIndex? {
  for step in 0..hole_count {
    index = (from + step) % hole_count
    if not @card.routes[index].is_holed { return index }
  }

  none
}

fn is_lost(index: HoleIndex) -> Bool {
  not @card.routes[index].is_holed
    and (@kept_card.routes[index].is_holed or @once_solved.get(index) == @round.plans[index])
}

// Every change to the round ends up here.
fn keep(changed: Round) {
  for index, old_route in @kept_card.routes {
    if old_route.is_holed { @once_solved[index] = @kept.plans[index] }
  }

  locker.save(changed)
  @draft = none
}

pub fn play(number: SwingNumber) {
  if not @can_play { return }
  var changed = copy @round
  changed.play(@course, @hole_index, number)
  keep(changed)

  // A swing that no hole uses yet is the one that can be shaped without breaking anything.
  @selected =
    swing_numbers.first_where(other => @round.holes_using(other).is_empty()) else @selected
}

// Any strokes that were left over after the ball dropped go too.
pub fn take_back() { rewind(max(@route.shots.size - 1, 0)) }

pub fn rewind(strokes_kept: Size) {
  var changed = copy @round
  changed.rewind(@hole_index, strokes_kept)
  keep(changed)
}

pub fn go_to(index: HoleIndex) { @hole_index = index }

pub fn select(number: SwingNumber) {
  keep_draft()
  @selected = number
}

// Replays the course with the selected swing changed, until the draft is kept or dropped.
pub fn try_swing(swing: Swing) {
  @draft = if swing == @kept.swings.get(@selected) { none } else { swing }
}

pub fn keep_draft() {
  if @draft is not none { keep(@round) }
}

pub fn drop_draft() { @draft = none }

pub fn adjust(swing: Swing) {
  try_swing(swing)
  keep_draft()
}
