// Turns the rules' geometry into SVG's. In a picture, a tile is 100 units across.
import ./green { Corner, Green, Point, tile_size, tiles_across }
import ./shot { Shot }

pub const margin = 45.0
pub const picture_size = 100.0 * F64(tiles_across) + 2.0 * margin
pub const view_box = "{-margin} {-margin} {picture_size} {picture_size}"

// A grip's width, as a percentage of the picture that it lies over.
pub const grip_size = 14.0

// The radius of the ball's grip, in the rules' units.
pub const grip_radius = length_covering(picture_size * grip_size / 100.0 / 2.0)

pub fn drawn(length: Int) -> F64 { F64(length) * 100.0 / F64(tile_size) }

// The reverse of `drawn`, rounded up to a whole unit of the picture.
fn length_covering(units: F64) -> Int {
  whole = units.ceil().to_int() else panic("no picture is that large")
  whole * tile_size / 100
}

pub fn moved_to(point: Point) -> Text { "translate({drawn(point.x)} {drawn(point.y)})" }

// How far across and down the picture a point is, as percentages.
pub fn percentages(point: Point) -> (F64, F64) {
  (
    (drawn(point.x) + margin) * 100.0 / picture_size,
    (drawn(point.y) + margin) * 100.0 / picture_size,
  )
}

// The points of a polyline.
pub fn trail(shot: Shot) -> Text {
  shot.path.map(point => "{drawn(point.at.x)},{drawn(point.at.y)}").join(" ")
}

// A path that covers everywhere the middle of the ball can go.
pub fn open_ground(green: Green) -> Text {
  var path = ""
  for row in 0..tiles_across {
    for column in 0..tiles_across {
      shape = match green.tile(column, row) {
        :grass => "h100v100h-100z"
        :bank(corner) => open_half(corner)
        :wall => continue
      }

      path.add("M{column * 100} {row * 100}{shape}")
    }
  }

  path
}

table open_half(walled: Corner) -> Str {
  :top_left     => "m100 0v100h-100z"
  :top_right    => "l100 100h-100z"
  :bottom_left  => "h100v100z"
  :bottom_right => "h100l-100 100z"
}

pub data Shrub { x: Int, y: Int, size: Int }

// Shrubs grow on some of the tiles that are well back from the green.
pub fn shrubs(green: Green) -> List<Shrub> {
  var found = List<Shrub>()
  for row in 0..tiles_across {
    for column in 0..tiles_across {
      scatter = (column * 37 + row * 61 + column * row * 17) % 23
      if scatter < 11 and is_well_back(green, column, row) {
        found.push(Shrub {
          x: column * 100 + 35 + scatter * 3,
          y: row * 100 + 60 - scatter * 2,
          size: 26 + scatter * 7 % 16,
        })
      }
    }
  }

  found
}

fn is_well_back(green: Green, column: Int, row: Int) -> Bool {
  [-1, 0, 1].all(x => [-1, 0, 1].all(y => green.tile(column + x, row + y) != :grass))
}
