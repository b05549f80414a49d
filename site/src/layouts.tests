import ./green { Point, tile_center }
import ./shot { Hole, hit }
import ./swing { Swing }

test "a turned plan keeps its banks against the walls" {
  dogleg = layouts[1]
  expect dogleg.green(0, false).tile(0, 0) == :bank(:top_left)
  expect dogleg.green(0, false).tile(4, 4) == :bank(:bottom_right)
  expect dogleg.green(1, false).tile(8, 0) == :bank(:top_right)
  expect dogleg.green(1, false).tile(4, 4) == :bank(:bottom_left)
  expect dogleg.green(0, true).tile(0, 8) == :bank(:bottom_left)
}

// `Green.read` tells which way a bank leans by its neighbors.
test "every bank has grass on its two open sides, and on neither of the others" {
  green = each(layouts).green(each(0..4), each(false, true))
  for row in 0..tiles_across {
    for column in 0..tiles_across {
      :bank(corner) = green.tile(column, row) else continue
      across = if corner is :top_left | :bottom_left { 1 } else { -1 }
      down = if corner is :top_left | :top_right { 1 } else { -1 }
      expect green.tile(column + across, row) == :grass and green.tile(column, row + down) == :grass
      expect green.tile(column - across, row) != :grass and green.tile(column, row - down) != :grass
    }
  }
}

fn between(from: Point, to: Point, twentieths: Int) -> Point {
  Point {
    x: from.x + (to.x - from.x) * twentieths / 20,
    y: from.y + (to.y - from.y) * twentieths / 20,
  }
}

// A bounce's place is rounded to whole numbers, and so is a point between two of them.
fn is_near_open(green: Green, point: Point) -> Bool {
  reach = [-2, 0, 2]
  reach.any(x => reach.any(y => green.is_open(point.plus(Point { x, y }))))
}

test "the ball never passes through a wall" (shape: u8, turns: u8, place: u8, swing: Swing) {
  green = layouts[Int(shape) % layouts.size].green(Int(turns) % 4, false)
  tee = tile_center(Int(place) % 9, Int(place) / 9 % 9)
  if not green.is_open(tee) { return }

  path = hit(Hole { name: "", green, tee, cup: Point { x: -50_000, y: 0 } }, tee, swing).path
  for leg in 1..path.size {
    for part in 0..=20 {
      expect is_near_open(green, between(path[leg - 1].at, path[leg].at, part))
    }
  }
}
