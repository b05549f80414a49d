// The ground that a hole is played on: a square of tiles, with patches of sand.
//
// Positions are whole numbers, so that a stroke ends in the same place in every browser. They
// describe the middle of the ball, and the walls are drawn a ball's radius further back.

pub const tile_size = 10_000
pub const tiles_across = 9
pub const green_size = tiles_across * tile_size

// A position or a displacement, with y pointing down.
pub data Point { x: Int, y: Int }

pub fn Point.plus(self, other: Point) -> Point { Point { x: @x + other.x, y: @y + other.y } }
pub fn Point.minus(self, other: Point) -> Point { Point { x: @x - other.x, y: @y - other.y } }

// The top left of the tile that the point is on.
pub fn Point.tile_origin(self) -> Point {
  Point { x: @x.round_down(tile_size), y: @y.round_down(tile_size) }
}

pub fn Point.is_within(self, distance: Int, other: Point) -> Bool {
  (across, down) = (@x - other.x, @y - other.y)
  across * across + down * down <= distance * distance
}

pub type Corner = top_left | top_right | bottom_left | bottom_right

// A bank is a tile that's cut in two along a diagonal, with a wall filling the named corner.
pub type Tile = grass | wall | bank(Corner)

// A round patch of sand. A bunker is a few of these that overlap.
pub data Sand { center: Point, radius: Int }

// The tiles are listed row by row, from the top.
pub data Green { tiles: List<Tile>, sand: List<Sand> = [] }
  where tiles.size == tiles_across * tiles_across

// Everything beyond the square is wall.
pub fn Green.tile(self, column: Int, row: Int) -> Tile {
  if 0 <= column < tiles_across and 0 <= row < tiles_across {
    @tiles[row * tiles_across + column]
  } else {
    :wall
  }
}

pub fn Green.tile_at(self, point: Point) -> Tile {
  @tile(point.x.floor_div(tile_size), point.y.floor_div(tile_size))
}

// Whether the ball can be at this point. It can be on a bank's slope.
pub fn Green.is_open(self, point: Point) -> Bool {
  claim if result { 0 <= point.x < green_size and 0 <= point.y < green_size }
  claim if @tile_at(point) == :wall { not result }
  claim if @tile_at(point) == :grass { result }

  (x, y) = (point.x.floor_mod(tile_size), point.y.floor_mod(tile_size))
  match @tile_at(point) {
    :grass => true
    :wall => false
    :bank(:top_left) => x + y >= tile_size - 1
    :bank(:bottom_right) => x + y < tile_size
    :bank(:top_right) => y >= x
    :bank(:bottom_left) => y <= x
  }
}

pub fn Green.is_sandy(self, point: Point) -> Bool {
  @sand.any(patch => point.is_within(patch.radius, patch.center))
}

pub fn tile_center(column: Int, row: Int) -> Point {
  Point { x: column * tile_size + tile_size / 2, y: row * tile_size + tile_size / 2 }
}

// Reads a plan of a green, in which `.` is grass, `#` is wall and a slash is a bank. A bank leans
// on the two sides that aren't grass, so either slash will do, and a plan can be turned freely.
pub fn Green.read(rows: [Text]) -> Green {
  var tiles = List<Tile>()
  for row in 0..tiles_across {
    for column in 0..tiles_across {
      tiles.push(match rows[row][column] {
        '.' => :grass
        '#' => :wall
        else => :bank(
          walled_corner(
            is_grass_above: row > 0 and rows[row - 1][column] == '.',
            is_grass_on_left: column > 0 and rows[row][column - 1] == '.',
          )
        )
      })
    }
  }

  Green { tiles }
}

table walled_corner(is_grass_above: Bool, is_grass_on_left: Bool) -> Corner {
  false | false => :top_left
  false | true  => :top_right
  true  | false => :bottom_left
  true  | true  => :bottom_right
}
