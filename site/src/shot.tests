import ./fixtures { open_hole }
import ./green { Corner, Sand, tile_center }

fn end_of(hole: Hole, from: Point, aim: swing.Aim, strength: swing.Strength) -> (Int, Int) {
  end = hit(hole, from, Swing { aim, strength }).end
  (end.x, end.y)
}

test "on grass, the ball rolls 1,200 for each point of strength" {
  middle = tile_center(4, 4)
  expect end_of(open_hole(), middle, 0, 10) == (45_000, 33_000)
  expect end_of(open_hole(), middle, 90, 20) == (69_000, 45_000)
  expect end_of(open_hole(), middle, 210, 10) == (39_000, 55_400)
}

test "a wall turns the ball back as a mirror would, and costs it no distance" {
  expect end_of(open_hole(), tile_center(1, 4), 270, 30) == (20_999, 45_000)
  expect end_of(open_hole(), tile_center(4, 1), 30, 20) == (57_000, 5799)
}

test "a ball that goes squarely into a corner comes back out along its line" {
  (x, y) = end_of(open_hole(), tile_center(1, 1), 315, 40)
  expect x == y and 18_000 < x < 19_500
}

test "each bank turns the ball through a right angle" {
  cases: List<(Corner, Point, swing.Aim, Point)> = [
    (:top_left, tile_center(4, 7), 0, tile_center(7, 4)),
    (:top_right, tile_center(4, 7), 0, tile_center(1, 4)),
    (:bottom_left, tile_center(4, 1), 180, tile_center(7, 4)),
    (:bottom_right, tile_center(1, 4), 90, tile_center(4, 1)),
  ]
  for (corner, from, aim, to) in cases {
    var hole = open_hole()
    hole.green.tiles[40] = :bank(corner)
    expect hit(hole, from, Swing { aim, strength: 50 }).end.is_within(2, to)
  }
}

test "sand slows the ball to a quarter of its distance" {
  var hole = open_hole()
  hole.green.sand = [Sand { center: tile_center(4, 4), radius: 12_000 }]
  expect end_of(hole, tile_center(4, 4), 90, 20) == (51_000, 45_000)

  // It takes 30 steps to reach the sand, and has energy for 5 more.
  expect end_of(hole, tile_center(1, 4), 90, 25) == (36_000, 45_000)
}

test "the ball drops unless it stops short or is going too fast" (strength: swing.Strength) {
  hole = open_hole()

  // It's over the cup from step 95 to step 105. From a strength of 66 it skips it, and from 73
  // it comes back far enough off the wall to drop after all.
  is_holed = hit(hole, hole.tee, Swing { aim: 90, strength }).is_holed
  expect is_holed == (48 <= strength <= 65 or 73 <= strength <= 90)
}

test "a ball that stops on the rim drops, and one that stops just short doesn't" {
  // A strength of 25 rolls 30,000, and the rim is 3,400 before the cup at 75,000.
  swing = Swing { aim: 90, strength: 25 }
  expect hit(open_hole(), Point { x: 41_600, y: 75_000 }, swing).is_holed
  expect not hit(open_hole(), Point { x: 41_599, y: 75_000 }, swing).is_holed
}

test "the path has the start, each bounce and the end" {
  shot = hit(open_hole(), tile_center(1, 4), Swing { aim: 270, strength: 30 })
  expect shot.path.map(point => (point.at.x, point.energy)) == [(15_000, 60), (0, 35), (20_999, 0)]
}

// The first step is the only place where floats are used.
test "no aim is so near a tie that a browser's sine could round it the other way" {
  (x, y) = Swing { aim: each(0..360), strength: 50 }.offset(F64(step_length))
  expect [x, y].all(length => (length - length.round()).abs() < 0.4999)
}
