// How the ball rolls. A swing gives it energy, and it moves in equal steps until that's used up.
import ./edges { Motion, first_crossed, way_to_go }
import ./green { Green, Point, tile_size }
import ./swing { Swing }

pub const step_length = 600
pub const energy_per_strength = 2

// A step on grass uses one unit of energy, and a step in sand uses this many.
pub const sand_drag = 4

pub const cup_radius = 3400

// A ball with more energy than this, which would carry it a tile and a half, skips over the cup.
pub const max_sinking_energy = 25

pub data Hole { name: Text, green: Green, tee: Point, cup: Point } where green.is_open(tee)

// Between one waypoint and the next, the ball rolls straight and loses energy evenly. A bounce
// comes partway through a step, and has the energy that the step began with.
pub data Waypoint { at: Point, energy: Int }

pub data Shot { path: List<Waypoint>, end: Point, is_holed: Bool }

pub fn hit(hole: Hole, from: Point, swing: Swing) -> Shot {
  claim terminates
  claim if hole.green.is_open(from) { hole.green.is_open(result.end) }
  claim if hole.green.is_open(from) {
    every point in result.path { hole.green.is_open(point.at) }
  }

  // A ball that drops is in the cup, and one that comes to rest in the cup drops.
  claim result.is_holed == result.end.is_within(cup_radius, hole.cup)

  // The path runs from where the ball lay to where it ends. It ends when the ball has no energy
  // left, or drops with little enough.
  claim result.path.first() == Waypoint { at: from, energy: swing.strength * energy_per_strength }
  claim result.path.last() is some(stop)
    and stop.at == result.end
    and 0 <= stop.energy <= if result.is_holed { max_sinking_energy } else { 0 }

  var ball = Motion { at: from, heading: first_step(swing) }
  var energy: Int = swing.strength * energy_per_strength
  var is_in_sand = hole.green.is_sandy(from), is_holed = false
  var path: List<Waypoint> = [Waypoint { at: from, energy }]

  while energy > 0 and not is_holed {
    was_in_sand = is_in_sand
    ball = step(hole.green, ball, energy, edit path)
    energy = max(energy - (if is_in_sand { sand_drag } else { 1 }), 0)
    is_in_sand = hole.green.is_sandy(ball.at)
    is_holed = energy <= max_sinking_energy and ball.at.is_within(cup_radius, hole.cup)

    if is_in_sand != was_in_sand or energy == 0 or is_holed {
      path.push(Waypoint { at: ball.at, energy })
    }
  }

  Shot { path, end: ball.at, is_holed }
}

fn first_step(swing: Swing) -> Point {
  (x, y) = swing.offset(F64(step_length))
  Point {
    x: x.round().to_int_clamped(-step_length, step_length),
    y: y.round().to_int_clamped(-step_length, step_length),
  }
}

// Follows one step from tile to tile, and adds each bounce to the path. Whenever the ball meets a
// face, what's left of the step is mirrored in it.
fn step(green: Green, ball: Motion, energy: Int, edit path: List<Waypoint>) -> Motion {
  claim if green.is_open(ball.at) { green.is_open(result.at) }
  claim path.starts_with(old path)
  claim if green.is_open(ball.at) {
    every point in path[(old path).size..] { green.is_open(point.at) }
  }

  // No bounce speeds the ball up or slows it down.
  claim squared(result.heading) == squared(ball.heading)

  // Most steps stay on one tile's open ground, which has no wall between any two of its points.
  var origin = ball.at.tile_origin()
  ahead = ball.at.plus(ball.heading)
  if ahead.tile_origin() == origin and green.is_open(ahead) { return Motion { ..ball, at: ahead } }

  var local = Motion { ..ball, at: ahead.minus(origin) }
  while first_crossed(green.tile_at(origin), local) is some(edge) {
    decreases way_to_go(green.tile_at(origin), local.at)
    invariant origin == origin.tile_origin()
    invariant if green.is_open(ball.at) { green.tile_at(origin) != :wall }

    onward = Point { x: edge.across * tile_size, y: edge.down * tile_size }
    if edge.opens_onto(green.tile_at(origin.plus(onward))) {
      (origin, local.at) = (origin.plus(onward), local.at.minus(onward))
    } else {
      path.push(Waypoint { at: origin.plus(edge.crossing(local)), energy })
      local = edge.mirror(local)
    }
  }

  Motion { ..local, at: origin.plus(local.at) }
}

spec fn squared(heading: Point) -> Int { heading.x * heading.x + heading.y * heading.y }
