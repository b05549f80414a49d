// Compares strokes with a plain model, in which the ball is a ray of light and the walls are
// mirrors. The model has no steps, and tries every face of the green at each bounce.
import random
import ./green { Green, Point, Tile, green_size, tile_center, tile_size, tiles_across }
import ./layouts { layouts }
import ./shot { Hole, hit }
import ./swing { Aim, Swing }

// A side of a wall, which has the open ground on its left as it's seen on the screen.
data Face { from: Point, to: Point }

// The corners of a tile's wall, clockwise.
fn outline(tile: Tile) -> List<(Int, Int)> {
  match tile {
    :grass => []
    :wall => [(0, 0), (1, 0), (1, 1), (0, 1)]
    :bank(:top_left) => [(0, 0), (1, 0), (0, 1)]
    :bank(:top_right) => [(0, 0), (1, 0), (1, 1)]
    :bank(:bottom_left) => [(0, 0), (1, 1), (0, 1)]
    :bank(:bottom_right) => [(1, 0), (1, 1), (0, 1)]
  }
}

fn faces_of(green: Green) -> List<Face> {
  var sides = List<Face>()
  for row in -1..=tiles_across {
    for column in -1..=tiles_across {
      points = outline(green.tile(column, row))
        .map(((x, y)) => Point { x: (column + x) * tile_size, y: (row + y) * tile_size })
      for i, from in points { sides.push(Face { from, to: points[(i + 1) % points.size] }) }
    }
  }

  // A side that two walls share is hidden, and so is the outside of the surrounding wall.
  all_sides = Set.of(sides)
  sides.filter(
    side => not all_sides.has(Face { from: side.to, to: side.from })
      and 0 <= min(side.from.x, side.from.y)
      and max(side.from.x, side.from.y) <= green_size
  )
}

data Vector { x: F64, y: F64 }

fn Vector.plus(self, other: Vector, times: F64) -> Vector {
  Vector { x: @x + other.x * times, y: @y + other.y * times }
}

fn Vector.dot(self, other: Vector) -> F64 { @x * other.x + @y * other.y }
fn Vector.cross(self, other: Vector) -> F64 { @x * other.y - @y * other.x }

fn Vector.is_within(self, reach: F64, other: Vector) -> Bool {
  (@x - other.x).abs() < reach and (@y - other.y).abs() < reach
}

fn exactly(point: Point) -> Vector { Vector { x: F64(point.x), y: F64(point.y) } }

// A ball is in the middle of the unit square that its position names.
fn middle_of(point: Point) -> Vector { exactly(point).plus(Vector { x: 1.0, y: 1.0 }, 0.5) }

fn Face.along(self) -> Vector { exactly(@to).plus(exactly(@from), -1.0) }

// The points where a wall turns. A seam in a straight wall isn't one.
fn corners_of(faces: [Face]) -> List<Point> {
  faces
    .filter(face => faces.any(next => next.from == face.to and next.along() != face.along()))
    .map(face => face.to)
}

// The ball goes this far twice for each point of strength.
fn velocity_of(aim: Aim) -> Vector {
  angle = F64(aim).to_radians()
  Vector { x: (600.0 * angle.sin()).round(), y: (-600.0 * angle.cos()).round() }
}

// A time and a length that are less than any that whole numbers can put between two events.
const instant = 1e-4
const hair = 1e-4

const float_error = 1e-11

// When the ball will meet the front of a face, if it does.
fn Face.time_to_meet(self, at: Vector, velocity: Vector) -> F64? {
  (to_face, closing) = (exactly(@from).plus(at, -1.0), @along().cross(velocity))
  if closing <= 1.0 { return none }
  (time, share) = (@along().cross(to_face) / closing, velocity.cross(to_face) / closing)
  if time > -float_error and -float_error <= share <= 1.0 + float_error { time } else { none }
}

// A green with no sand or cup, so that a path has only its start, its bounces and its end.
data Room { hole: Hole, faces: List<Face>, corners: List<Point> }

fn Room.new(green: Green, tee: Point) -> Room {
  faces = faces_of(green)
  hole = Hole { name: "", green, tee, cup: Point { x: -50_000, y: 0 } }
  Room { hole, faces, corners: corners_of(faces) }
}

fn Room.has_corner_at(self, point: Vector) -> Bool {
  @corners.any(corner => exactly(corner).is_within(hair / 1000.0, point))
}

// Where the ball starts, bounces and stops. Mirrors give no answer at a corner's very point.
fn Room.mirrored_path(self, from: Vector, swing: Swing) -> List<Vector>? {
  var at = from, velocity = velocity_of(swing.aim), time_left = F64(2 * swing.strength)
  var path: List<Vector> = [at]
  loop {
    (time, along) = @faces
        .filter_map(face => face.time_to_meet(at, velocity).map(when => (when, face.along())))
        .min_by(meeting => meeting.0)
      else panic("the model's ball has left the green")
    if time > time_left - instant { return path + [at.plus(velocity, time_left)] }

    at = at.plus(velocity, time)
    if @has_corner_at(at) { return none }
    time_left -= time
    velocity = velocity.plus(along, -2.0 * velocity.dot(along) / along.dot(along))
    velocity = Vector { x: -velocity.x, y: -velocity.y }
    path.push(at)
  }
}

fn Room.follows(self, from: Point, swing: Swing, expected: [Vector]) -> Bool {
  path = hit(@hole, from, swing).path.map(point => middle_of(point.at))
  path.size == expected.size
    and List.filled_by(path.size, i => path[i].is_within(1.0, expected[i])).all(is_near => is_near)
}

// A stroke that meets a corner's very point is left to that rule's own test.
fn Room.strays(self, from: Point, swing: Swing) -> Bool {
  @mirrored_path(middle_of(from), swing) is some(expected) and not @follows(from, swing, expected)
}

fn tees_of(green: Green) -> List<Point> {
  List
    .filled_by(green.tiles.size, i => tile_center(i % tiles_across, i / tiles_across))
    .filter(point => green.tile_at(point) == :grass)
}

fn every_room() -> List<Room> {
  var rooms = List<Room>()
  for layout in layouts {
    for turns in 0..8 {
      green = layout.green(turns % 4, turns >= 4)
      rooms.push(Room(green, tees_of(green)[0]))
    }
  }

  rooms
}

data Stroke { from: Point, swing: Swing }

test "strokes of every aim bounce as mirrors would send them, on every green" {
  set_time_limit(2m)
  var rng = random.new(1), strays = List<Stroke>()
  for room in every_room() {
    tees = tees_of(room.hole.green)
    for aim in 0..360 {
      // A ball is hit from a tee, and then from wherever it stopped.
      swing = Swing { aim, strength: rng.between(5, 100) }
      tee = tees[rng.below(tees.size)]
      for from in [tee, hit(room.hole, tee, swing).end] {
        if room.strays(from, swing) { strays.push(Stroke { from, swing }) }
      }
    }
  }

  expect (strays.size, strays.first()) == (0, none)
}

test "a ball that comes near a seam or a corner is mirrored by each face that it meets" {
  set_time_limit(2m)
  var rng = random.new(2), strays = List<Stroke>()
  for room in every_room() {
    for face in room.faces {
      for reach in [1, 10, 100, 1000] {
        for _ in 0..10 {
          offset = Point { x: rng.between(-reach - 1, reach), y: rng.between(-reach - 1, reach) }
          (from, swing) = (face.to.plus(offset), Swing { aim: rng.below(360), strength: 5 })
          if room.hole.green.is_open(from) and room.strays(from, swing) {
            strays.push(Stroke { from, swing })
          }
        }
      }
    }
  }

  expect (strays.size, strays.first()) == (0, none)
}

test "a ball that meets a corner's very point, or a seam's, counts as a hair lower" {
  set_time_limit(2m)
  var strays = List<Stroke>(), at_corners = 0
  for room in every_room() {
    for aim in 0..360 {
      // A ball's middle is at a half, so it's only in line with a point if both of these are odd.
      velocity = velocity_of(aim)
      (x, y) = (velocity.x.to_int_clamped(), velocity.y.to_int_clamped())
      (across, down) = (x / x.gcd(y), y / x.gcd(y))
      if across % 2 == 0 or down % 2 == 0 { continue }

      for face in room.faces {
        from = face.to.minus(Point { x: (5 * across + 1) / 2, y: (5 * down + 1) / 2 })
        if not [from, from.plus(Point { x: 0, y: 1 })].all(at => room.hole.green.is_open(at)) {
          continue
        }

        swing = Swing { aim, strength: 5 }
        if room.mirrored_path(middle_of(from), swing) is none { at_corners += 1 }
        expected = room.mirrored_path(middle_of(from).plus(Vector { x: 0.0, y: 1.0 }, hair), swing)
          else panic("a hair lower misses the point")
        if not room.follows(from, swing, expected) { strays.push(Stroke { from, swing }) }
      }
    }
  }

  expect at_corners > 10_000
  expect (strays.size, strays.first()) == (0, none)
}

type Tiles = List<Tile> where it.size <= tiles_across * tiles_across

test "the ball is mirrored on any green, however its tiles are laid" (tiles: Tiles, swing: Swing) {
  var green = Green { tiles: List.filled_by(81, i => tiles.get(i % (tiles.size + 1)) else :grass) }
  green.tiles[40] = :grass
  room = Room(green, tile_center(4, 4))
  expect not room.strays(room.hole.tee, swing)
}
