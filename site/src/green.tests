// The code and its claims both ask `is_within` and `is_open`, so a slip in either would be in both.
// These answers were worked out by hand.

test "a distance is measured in a straight line, and includes its limit" {
  middle = Point { x: 10, y: 20 }
  (across, down) = (each(-3, 3), each(-4, 4))
  expect middle.plus(Point { x: across, y: down }).is_within(5, middle)
  expect not middle.plus(Point { x: across, y: down }).is_within(4, middle)
  expect not middle.plus(Point { x: down, y: down }).is_within(5, middle)
}

// Whether the ball can be near the top, the right, the bottom and the left of a tile.
fn open_sides(tile: Tile) -> List<Bool> {
  var green = Green { tiles: List.filled(81, :wall) }
  green.tiles[11] = tile
  [(25_000, 10_000), (29_999, 15_000), (25_000, 19_999), (20_000, 15_000)].map(
    ((x, y)) => green.is_open(Point { x, y })
  )
}

test open_sides {
  :grass               => [true, true, true, true]
  :wall                => [false, false, false, false]
  :bank(:top_left)     => [false, true, true, false]
  :bank(:top_right)    => [false, false, true, true]
  :bank(:bottom_left)  => [true, true, false, false]
  :bank(:bottom_right) => [true, false, false, true]
}
