// A player's round: three swings, a list of swing numbers for each hole, and whether it's borrowed.
// Where a ball lies, and whether its hole is solved, are always worked out from these.
import ./course { Course, HoleIndex, hole_count, hole_indexes }
import ./route { Plan, max_strokes, replay, sinks_after }
import ./swing { Swing, SwingNumber, Swings, starting_swings }

pub data Round { swings: Swings, plans: List<Plan>, is_borrowed: Bool }
  where plans.size == hole_count

pub fn Round.new() -> Round {
  Round { swings: starting_swings, plans: List.filled_by(hole_count, _ => []), is_borrowed: false }
}

pub spec fn Round.strokes_on(self, course: Course, index: HoleIndex) -> Int? {
  hole = course.holes[index]
  sinks_after(hole, @swings, hole.tee, @plans[index])
}

spec fn differs_only_on(index: HoleIndex, after: Round, before: Round) -> Bool {
  after.swings == before.swings
    and after.is_borrowed == before.is_borrowed
    and every other in 0..hole_count { other == index or after.plans[other] == before.plans[other] }
}

// The lists stay as they are, even those that no longer work, so changing back restores them all.
pub fn Round.with_swing(self, number: SwingNumber, swing: Swing) -> Round {
  claim result.plans == @plans and result.is_borrowed == @is_borrowed
  claim every other: SwingNumber {
    result.swings.get(other) == if other == number { swing } else { @swings.get(other) }
  }

  var swings = @swings
  swings.set(number, swing)
  Round { ..self, swings }
}

pub fn Round.with_loan(self, course: Course, number: SwingNumber) -> Round {
  claim result.is_borrowed and result.plans == @plans
  claim every other: SwingNumber {
    result.swings.get(other)
      == (if other == number { course.designer_swings } else { @swings }).get(other)
  }

  Round { ..@with_swing(number, course.designer_swings.get(number)), is_borrowed: true }
}

pub proof fn adjusting_is_safe(course: Course, round: Round, number: SwingNumber, swing: Swing) {
  spec adjusted = round.with_swing(number, swing)

  // A hole that doesn't use a swing is never harmed by a change to it.
  claim every index: HoleIndex {
    round.holes_using(number).has(index)
      or adjusted.strokes_on(course, index) == round.strokes_on(course, index)
  }

  claim adjusted.with_swing(number, round.swings.get(number)) == round
}

pub fn Round.holes_using(self, number: SwingNumber) -> List<HoleIndex> {
  claim every index: HoleIndex { result.has(index) == @plans[index].has(number) }

  hole_indexes.filter(index => @plans[index].has(number))
}

pub fn Round.can_play(self, course: Course, index: HoleIndex) -> Bool {
  claim result == (@plans[index].size < max_strokes and @strokes_on(course, index) is none)

  @plans[index].size < max_strokes
    and not replay(course.holes[index], @swings, @plans[index]).is_holed
}

pub fn Round.play(edit self, course: Course, index: HoleIndex, number: SwingNumber) {
  claim differs_only_on(index, self, old self)
  claim if (old self).can_play(course, index) {
    @plans[index] == (old @plans)[index] + [number]
  } else {
    @plans[index] == (old @plans)[index]
  }

  if @can_play(course, index) { @plans[index].push(number) }
}

// Takes back every stroke on a hole but the first `kept`.
pub fn Round.rewind(edit self, index: HoleIndex, kept: Size) {
  claim differs_only_on(index, self, old self)
  claim @plans[index] == (old @plans)[index][..min(kept, (old @plans)[index].size)]

  @plans[index].truncate(kept)
}

pub fn Round.has_strokes(self) -> Bool {
  claim result == any index: HoleIndex { @plans[index].size > 0 }

  @plans.any(plan => not plan.is_empty())
}

// The swings stay, so a round that was borrowed still is.
pub fn Round.with_holes_cleared(self) -> Round {
  claim result.swings == @swings and result.is_borrowed == @is_borrowed
  claim every index: HoleIndex { result.plans[index].is_empty() }

  Round { ..self, plans: Round().plans }
}

pub fn designers_round(course: Course) -> Round {
  claim every index in 0..hole_count { result.strokes_on(course, index) == course.par(index) }
  claim result.is_borrowed

  Round { swings: course.designer_swings, plans: course.designer_plans, is_borrowed: true }
}
