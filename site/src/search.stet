// Finding the shortest way into the cup with a given set of swings.
import ./green { Point }
import ./route { sinks_after }
import ./shot { Hole, hit }
import ./swing { SwingNumber, Swings }

pub spec fn takes_more_than(hole: Hole, swings: Swings, from: Point, limit: Int) -> Bool {
  every plan: List<SwingNumber> {
    if sinks_after(hole, swings, from, plan) is some(strokes) { strokes > limit }
  }
}

// A shortest plan that sinks the ball from `from`, or none if that takes over `limit` strokes.
pub fn shortest_plan(hole: Hole, swings: Swings, from: Point, limit: Size) -> List<SwingNumber>? {
  claim if result is some(plan) {
    plan.size <= limit
      and sinks_after(hole, swings, from, plan) == plan.size
      and takes_more_than(hole, swings, from, plan.size - 1)
  }

  claim if result is none { takes_more_than(hole, swings, from, limit) }

  for strokes in 1..=limit {
    if plan_within(hole, swings, from, strokes) is some(plan) { return plan }
  }

  none
}

fn plan_within(hole: Hole, swings: Swings, from: Point, limit: Size) -> List<SwingNumber>? {
  claim if result is some(plan) {
    plan.size <= limit and sinks_after(hole, swings, from, plan) == plan.size
  }

  claim if result is none { takes_more_than(hole, swings, from, limit) }

  if limit == 0 { return none }
  for number in 1..=3 {
    shot = hit(hole, from, swings.get(number))
    if shot.is_holed { return [number] }
    if plan_within(hole, swings, shot.end, limit - 1) is some(rest) { return [number] + rest }
  }

  none
}
