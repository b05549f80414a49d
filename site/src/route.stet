// Replaying a list of swing numbers from the tee. Whether a hole is solved is decided here alone.
import ./green { Point }
import ./shot { Hole, Shot, cup_radius, hit }
import ./swing { SwingNumber, Swings }

pub const max_strokes = 6

// All that's ever kept of the way that a hole was played.
pub type Plan = List<SwingNumber> where it.size <= max_strokes

// The strokes after which the ball is in the cup, or none if the plan doesn't get it there.
pub spec fn sinks_after(hole: Hole, swings: Swings, from: Point, plan: [SwingNumber]) -> Int? {
  claim if result is some(strokes) { 1 <= strokes <= plan.size }

  shot = hit(hole, from, swings.get(try plan.first()))
  if shot.is_holed { 1 } else { 1 + try sinks_after(hole, swings, shot.end, plan[1..]) }
}

// A shot for each number in a plan, as far as the one that drops.
pub data Route { shots: List<Shot>, ball: Point, is_holed: Bool }

// What the route scores, which is nothing at all unless it ends in the cup.
pub fn Route.score(self) -> Int? {
  if @is_holed { @shots.size } else { none }
}

spec fn lie_after(hole: Hole, shots: [Shot]) -> Point { shots.last()?.end else hole.tee }

pub fn replay(hole: Hole, swings: Swings, plan: [SwingNumber]) -> Route {
  claim result.score() == sinks_after(hole, swings, hole.tee, plan)
  claim result.is_holed or result.shots.size == plan.size
  claim hole.green.is_open(result.ball)
  claim result.is_holed == (plan.size > 0 and result.ball.is_within(cup_radius, hole.cup))

  // Each shot is the swing that the plan names, hit from where the one before it ended.
  claim result.shots.size <= plan.size
  claim every stroke, shot in result.shots {
    shot == hit(hole, lie_after(hole, result.shots[..stroke]), swings.get(plan[stroke]))
  }

  claim result.ball == lie_after(hole, result.shots)

  // If the ball is still out, more strokes carry on from where it lies.
  claim if not result.is_holed {
    every more: List<SwingNumber> {
      sinks_after(hole, swings, hole.tee, plan + more)
        == sinks_after(hole, swings, result.ball, more).map(rest => plan.size + rest)
    }
  }

  var shots = List<Shot>(), ball = hole.tee
  for played, number in plan {
    // The whole plan scores what has been played, and then what the rest scores from here.
    invariant sinks_after(hole, swings, hole.tee, plan)
      == sinks_after(hole, swings, ball, plan[played..]).map(rest => played + rest)
    invariant every more: List<SwingNumber> {
      sinks_after(hole, swings, hole.tee, plan + more)
        == sinks_after(hole, swings, ball, plan[played..] + more).map(rest => played + rest)
    }

    shot = hit(hole, ball, swings.get(number))
    ball = shot.end
    shots.push(shot)
    if shot.is_holed { return Route { shots, ball, is_holed: true } }
  }

  Route { shots, ball, is_holed: false }
}
