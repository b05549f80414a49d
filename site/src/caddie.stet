// Advice on one hole, from a search of every list of swings that would fit on the card.
import ./route { Plan, max_strokes, replay, sinks_after }
import ./search { shortest_plan, takes_more_than }
import ./shot { Hole }
import ./swing { SwingNumber, Swings }

// `strokes` is the score that's promised, counted from the tee.
pub type Hint =
  | out_of_reach
  | unbeatable
  | carry_on(next: SwingNumber, strokes: Int)
  | restart(first: SwingNumber, strokes: Int)

// Whether some list that begins with `start` scores exactly this.
spec fn can_score(hole: Hole, swings: Swings, start: [SwingNumber], strokes: Int) -> Bool {
  any rest: List<SwingNumber> { sinks_after(hole, swings, hole.tee, start + rest) == strokes }
}

// Whether no list that begins with `start` scores less than this.
spec fn cannot_beat(hole: Hole, swings: Swings, start: [SwingNumber], strokes: Int) -> Bool {
  every rest: List<SwingNumber> {
    if sinks_after(hole, swings, hole.tee, start + rest) is some(score) { score >= strokes }
  }
}

pub fn hint(hole: Hole, swings: Swings, plan: Plan) -> Hint {
  spec score = sinks_after(hole, swings, hole.tee, plan)
  claim (result is :out_of_reach) == takes_more_than(hole, swings, hole.tee, max_strokes)
  claim (result is :unbeatable)
    == (score is some(strokes) and takes_more_than(hole, swings, hole.tee, strokes - 1))

  // A promise can be kept within the six strokes, and can't be bettered from the same place.
  claim if result is :carry_on(next, strokes) {
    plan.size < strokes <= max_strokes
      and can_score(hole, swings, plan + [next], strokes)
      and cannot_beat(hole, swings, plan, strokes)
  }

  claim if result is :restart(first, strokes) {
    strokes <= max_strokes
      and can_score(hole, swings, [first], strokes)
      and takes_more_than(hole, swings, hole.tee, strokes - 1)
  }

  // Nobody is sent back to the tee for nothing: their score can be beaten, or they can't finish.
  claim if result is :restart(_, strokes) {
    if score is some(now) {
      strokes < now
    } else {
      cannot_beat(hole, swings, plan, max_strokes + 1)
    }
  }

  best = shortest_plan(hole, swings, hole.tee, max_strokes) else return :out_of_reach
  route = replay(hole, swings, plan)
  if route.score() == best.size { return :unbeatable }

  if not route.is_holed
      and shortest_plan(hole, swings, route.ball, max_strokes - plan.size) is some(rest) {
    return :carry_on(rest[0], plan.size + rest.size)
  }

  :restart(best[0], best.size)
}
