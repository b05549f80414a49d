// How the ball rolls. A swing gives it energy, and it moves in equal steps until that's used up.
import ./green { Green, Point, tile_size }
import ./swing { Swing }

pub const step_length = 600
pub const energy_per_strength = 2

// A step on grass uses one unit of energy, and a step in sand uses this many.
pub const sand_drag = 4

pub const cup_radius = 3400

// A ball with more energy than this, which would carry it a tile and a half, skips over the cup.
pub const max_sinking_energy = 25

pub data Hole { name: Text, green: Green, tee: Point, cup: Point } where green.is_open(tee)

// Between one waypoint and the next, the ball rolls straight and loses energy evenly.
pub data Waypoint { at: Point, energy: Int }

pub data Shot { path: List<Waypoint>, end: Point, is_holed: Bool }

data Motion { at: Point, heading: Point }

pub fn hit(hole: Hole, from: Point, swing: Swing) -> Shot {
  claim terminates
  claim if hole.green.is_open(from) { hole.green.is_open(result.end) }
  claim if hole.green.is_open(from) {
    every point in result.path { hole.green.is_open(point.at) }
  }

  // A ball that drops is in the cup, and one that comes to rest in the cup drops.
  claim result.is_holed == result.end.is_within(cup_radius, hole.cup)

  // The path runs from where the ball lay to where it ends. It ends when the ball has no energy
  // left, or drops with little enough.
  claim result.path.first() == Waypoint { at: from, energy: swing.strength * energy_per_strength }
  claim result.path.last() is some(stop)
    and stop.at == result.end
    and 0 <= stop.energy <= if result.is_holed { max_sinking_energy } else { 0 }

  var ball = Motion { at: from, heading: first_step(swing) }
  var energy: Int = swing.strength * energy_per_strength
  var is_in_sand = hole.green.is_sandy(from), is_holed = false
  var path: List<Waypoint> = [Waypoint { at: from, energy }]

  while energy > 0 and not is_holed {
    (old_heading, was_in_sand) = (ball.heading, is_in_sand)
    energy = max(energy - (if is_in_sand { sand_drag } else { 1 }), 0)
    ball = step(hole.green, ball)
    is_in_sand = hole.green.is_sandy(ball.at)
    is_holed = energy <= max_sinking_energy and ball.at.is_within(cup_radius, hole.cup)

    if ball.heading != old_heading or is_in_sand != was_in_sand or energy == 0 or is_holed {
      path.push(Waypoint { at: ball.at, energy })
    }
  }

  Shot { path, end: ball.at, is_holed }
}

fn first_step(swing: Swing) -> Point {
  (x, y) = swing.offset(F64(step_length))
  Point {
    x: x.round().to_int_clamped(-step_length, step_length),
    y: y.round().to_int_clamped(-step_length, step_length),
  }
}

// A step that would end inside a wall is reflected in the face that it crossed.
fn step(green: Green, ball: Motion) -> Motion {
  claim if green.is_open(ball.at) { green.is_open(result.at) }

  ahead = Motion { at: ball.at.plus(ball.heading), heading: ball.heading }
  if green.is_open(ahead.at) { return ahead }

  if green.tile_at(ahead.at) is :bank(corner) {
    banked = ahead.off_bank(is_rising: corner is :top_left | :bottom_right)
    if green.is_open(banked.at) { return banked }
  }

  for bounced in [ahead.off_side(ball.at), ahead.off_end(ball.at)] {
    if green.is_open(bounced.at) { return bounced }
  }

  // It has gone squarely into a corner, and comes back the way it went in.
  Motion { at: ball.at, heading: Point { x: -ball.heading.x, y: -ball.heading.y } }
}

// Reflects the ball in its tile's diagonal, which rises to the right or else falls.
fn Motion.off_bank(self, is_rising: Bool) -> Motion {
  (x, y) = (@at.x.floor_mod(tile_size), @at.y.floor_mod(tile_size))
  if is_rising {
    depth = tile_size - 1 - x - y
    Motion {
      at: @at.plus(Point { x: depth, y: depth }),
      heading: Point { x: -@heading.y, y: -@heading.x },
    }
  } else {
    Motion {
      at: @at.plus(Point { x: y - x, y: x - y }),
      heading: Point { x: @heading.y, y: @heading.x },
    }
  }
}

fn Motion.off_side(self, from: Point) -> Motion {
  Motion {
    at: Point { x: folded_back(from.x, @at.x), y: @at.y },
    heading: Point { x: -@heading.x, y: @heading.y },
  }
}

fn Motion.off_end(self, from: Point) -> Motion {
  Motion {
    at: Point { x: @at.x, y: folded_back(from.y, @at.y) },
    heading: Point { x: @heading.x, y: -@heading.y },
  }
}

// Reflects a coordinate in the edge between its tile and the one that it came from. One that
// hasn't crossed an edge is left as it is.
fn folded_back(from: Int, to: Int) -> Int {
  (from_edge, to_edge) = (from.round_down(tile_size), to.round_down(tile_size))
  if from_edge == to_edge { to } else { 2 * max(from_edge, to_edge) - 1 - to }
}
