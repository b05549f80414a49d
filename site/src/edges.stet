// The edges of a tile's open ground, which a ball either rolls across or bounces off.
//
// Points here are measured from the tile's top left. A ball is in the middle of the unit square
// that its position names, so a tile's sides are half a unit beyond 0 and `last`. Mirroring a whole
// number in an edge then gives another, and nothing is lost to rounding.
import ./green { Point, Tile, tile_size }

const last = tile_size - 1

pub data Motion { at: Point, heading: Point }

// The four sides, and the slope of a bank, which is named for the corner that it cuts off. The
// columns give the way out.
pub table Edge | across: Int | down: Int {
  top          | 0           | -1
  right        | 1           | 0
  bottom       | 0           | 1
  left         | -1          | 0
  top_left     | -1          | -1
  top_right    | 1           | -1
  bottom_left  | -1          | 1
  bottom_right | 1           | 1
}

table has_edge(tile: Tile, edge: Edge) -> Bool {
  :grass               | :top or :right or :bottom or :left => true
  :bank(:top_left)     | :top_left or :right or :bottom     => true
  :bank(:top_right)    | :top_right or :bottom or :left     => true
  :bank(:bottom_left)  | :bottom_left or :top or :right     => true
  :bank(:bottom_right) | :bottom_right or :top or :left     => true
  _                    | _                                  => false
}

// Whether the ball rolls on into the next tile. Any other edge is the face of a wall.
pub fn Edge.opens_onto(self, next: Tile) -> Bool {
  match self {
    :top => has_edge(next, :bottom)
    :right => has_edge(next, :left)
    :bottom => has_edge(next, :top)
    :left => has_edge(next, :right)
    else => false
  }
}

// Where the point is seen in a mirror that stands on the edge.
fn Edge.image(self, point: Point) -> Point {
  (x, y) = (point.x, point.y)
  match self {
    :top => Point { x, y: -1 - y }
    :right => Point { x: 2 * last + 1 - x, y }
    :bottom => Point { x, y: 2 * last + 1 - y }
    :left => Point { x: -1 - x, y }
    :top_left | :bottom_right => Point { x: last - y, y: last - x }
    :top_right | :bottom_left => Point { x: y, y: x }
  }
}

pub fn Edge.mirror(self, ball: Motion) -> Motion {
  // The ball keeps its motion along the face, and reverses its motion into it.
  spec was = ball.heading
  spec now = result.heading
  claim now.x * @down - now.y * @across == was.x * @down - was.y * @across
  claim now.x * @across + now.y * @down == -(was.x * @across + was.y * @down)

  at = @image(ball.at)
  Motion { at, heading: at.minus(@image(ball.at.minus(ball.heading))) }
}

// How far beyond the edge a point is, in units that depend on the edge.
fn Edge.depth(self, point: Point) -> Int {
  (x, y) = (point.x, point.y)
  match self {
    :top => -1 - 2 * y
    :right => 2 * (x - last) - 1
    :bottom => 2 * (y - last) - 1
    :left => -1 - 2 * x
    :top_left => last - x - y
    :top_right => x - y
    :bottom_left => y - x
    :bottom_right => x + y - last
  }
}

spec fn encloses(tile: Tile, point: Point) -> Bool {
  every edge: Edge { not has_edge(tile, edge) or edge.depth(point) <= 0 }
}

// Shows that a step comes to an end. Crossing a side or bouncing off one brings the step's end
// nearer to the middle of the tile, and bouncing off a slope brings it to the near side of that
// slope.
pub spec fn way_to_go(tile: Tile, point: Point) -> Int {
  off_center = (2 * point.x - last).abs() + (2 * point.y - last).abs()
  is_past_slope = any edge: Edge {
    edge.across != 0 and edge.down != 0 and has_edge(tile, edge) and edge.depth(point) > 0
  }

  2 * off_center + (if is_past_slope { 1 } else { 0 })
}

// How much deeper the ball goes in a step. So it crossed the edge `depth / speed` steps ago.
fn Edge.speed(self, ball: Motion) -> Int { @depth(ball.at) - @depth(ball.at.minus(ball.heading)) }

// The edge by which the ball left this tile's open ground, or none if it's still there.
pub fn first_crossed(tile: Tile, ball: Motion) -> Edge? {
  claim if result is some(edge) { has_edge(tile, edge) and edge.depth(ball.at) > 0 }
  claim if result is none { encloses(tile, ball.at) }

  var first: Edge? = none
  for edge in Edge.all {
    if not has_edge(tile, edge) or edge.depth(ball.at) <= 0 { continue }
    if first is some(other) and other.was_crossed_before(edge, ball) { continue }
    first = edge
  }

  first
}

// A ball that crossed both at once, at the very point where they join, counts as a hair lower.
fn Edge.was_crossed_before(self, other: Edge, ball: Motion) -> Bool {
  (mine, theirs) = (@speed(ball), other.speed(ball))
  lower = ball.at.plus(Point { x: 0, y: 1 })
  (@depth(ball.at) * theirs, @depth(lower) * theirs)
    > (other.depth(ball.at) * mine, other.depth(lower) * mine)
}

// Where the ball crossed the edge, to within a unit.
pub fn Edge.crossing(self, ball: Motion) -> Point {
  claim every tile: Tile {
    if has_edge(tile, self) { encloses(tile, result) }
  }

  (depth, speed) = (@depth(ball.at), @speed(ball))

  // An edge's last half unit has no position of its own.
  x = (ball.at.x - ball.heading.x * depth / speed).clamp(0, last)
  y = (ball.at.y - ball.heading.y * depth / speed).clamp(0, last)
  match self {
    :top => Point { x, y: 0 }
    :right => Point { x: last, y }
    :bottom => Point { x, y: last }
    :left => Point { x: 0, y }
    :top_left | :bottom_right => Point { x, y: last - x }
    :top_right | :bottom_left => Point { x, y: x }
  }
}
