test "each kind of tile is drawn as the part that the ball can reach" {
  var green = Green { tiles: List.filled(81, :wall) }
  green.tiles[1] = :grass
  green.tiles[20] = :bank(:bottom_right)
  expect open_ground(green) == "M100 0h100v100h-100zM200 200h100l-100 100z"
}
