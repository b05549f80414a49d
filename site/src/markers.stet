// Where each swing's number is drawn on the green. All lengths here are in the rules' units.
import ./drawing { grip_radius }
import ./green { Point, green_size }
import ./swing { SwingNumber }

pub const marker_radius = 2500

// Any nearer to the ball, and its grip takes a marker's clicks.
const crowding_distance = grip_radius + marker_radius

// This leaves room for two markers' outlines, and a gap between them.
const marker_spacing = 2 * marker_radius + 600

// The pins in a row by the ball stand a little further off than they have to.
const pin_spacing = marker_spacing + 400
const pin_length = crowding_distance + 500

// A pin has to keep clear of the three spots, the two other markers and the cup.
const max_taken = 6

// Any other pin ends in the middle of a cell of a grid. The proof that there's always room cuts the
// green into larger squares, each of which is a block of cells.
const squares_across = 3
const square_count = squares_across * squares_across
const square_size = green_size / squares_across
const cells_across_square = 4
const cells_across = squares_across * cells_across_square
const cell_count = cells_across * cells_across
const cell_size = green_size / cells_across

fn is_inside(point: Point) -> Bool { 0 <= point.x <= green_size and 0 <= point.y <= green_size }

fn is_clear(place: Point, ball: Point, others: [Point]) -> Bool {
  proved require is_inside(place) and is_inside(ball) and others.all(is_inside)
  claim never panics

  not place.is_within(crowding_distance, ball)
    and others.all(other => not place.is_within(marker_spacing, other))
}

// `spots` has where each swing would land, in order. A marker is on its spot, unless that's too
// near the ball or another's spot. Then it stands on a pin, which keeps it off the cup too.
pub fn marker_places(ball: Point, cup: Point, spots: [Point]) -> List<Point> {
  require is_inside(ball) and is_inside(cup) and spots.size == 3 and spots.all(is_inside)
  claim result.size == spots.size
  claim every index, place in result {
    every earlier in 0..index { not place.is_within(marker_spacing, result[earlier]) }
  }

  claim every place in result {
    is_inside(place) and not place.is_within(crowding_distance, ball)
  }

  // No marker hides where another swing lands, and none on a pin hides the cup.
  claim every index, place in result {
    place == spots[index] or not place.is_within(marker_spacing, cup)
  }

  claim every index, place in result {
    every other, spot in spots { other == index or not place.is_within(marker_spacing, spot) }
  }

  // A marker that has room isn't moved.
  claim every index, spot in spots {
    result[index] == spot or spot.is_within(crowding_distance, ball) or any other in 0..3 {
      other != index and spot.is_within(marker_spacing, spots[other])
    }
  }

  var places = List<Point>()
  for index, spot in spots {
    places.push(
      if is_clear(spot, ball, spots[..index] + spots[index + 1..]) {
        spot
      } else {
        pin_place(ball, spot, index + 1, spots + copy places + [cup])
      }
    )
  }

  places
}

// A spot by the ball has its pin in a row that's toward the middle of the picture, if there's room.
// Any other pin is as short as it can be.
fn pin_place(ball: Point, spot: Point, number: SwingNumber, taken: [Point]) -> Point {
  proved require is_inside(ball) and taken.all(is_inside) and taken.size <= max_taken
  claim is_inside(result) and is_clear(result, ball, taken)

  in_row = Point {
    x: ball.x.clamp(pin_spacing, green_size - pin_spacing) + (2 - number) * pin_spacing,
    y: if ball.y < green_size / 2 { ball.y + pin_length } else { ball.y - pin_length },
  }

  if spot.is_within(crowding_distance, ball) and is_clear(in_row, ball, taken) { return in_row }
  nearest_room(ball, spot, taken) else panic("so few points can't crowd the whole grid")
}

// The cells are numbered row by row, and so are the squares.
fn grid_point(cell: Int) -> Point {
  Point {
    x: cell % cells_across * cell_size + cell_size / 2,
    y: cell / cells_across * cell_size + cell_size / 2,
  }
}

fn nearest_room(ball: Point, spot: Point, taken: [Point]) -> Point? {
  proved require is_inside(ball) and taken.all(is_inside) and taken.size <= max_taken
  claim result is not none
  claim if result is some(place) { is_inside(place) and is_clear(place, ball, taken) }

  var nearest: Point? = none
  for cell in 0..cell_count {
    invariant nearest is not none or cell <= clear_cell(ball, taken)

    place = grid_point(cell)
    if nearest is some(found) and squared_distance(found, spot) <= squared_distance(place, spot) {
      continue
    }

    if is_clear(place, ball, taken) { nearest = place }
  }

  nearest
}

fn squared_distance(from: Point, to: Point) -> Int {
  (to.x - from.x).pow(2) + (to.y - from.y).pow(2)
}

// Each square has a cell deep inside it, which only something in the same square can crowd. There
// are more squares than the ball and what's taken can fill, so one of those cells is clear.
spec fn clear_cell(ball: Point, taken: [Point]) -> Int {
  require is_inside(ball) and taken.all(is_inside) and taken.size <= max_taken
  claim 0 <= result < cell_count and is_clear(grid_point(result), ball, taken)

  spec filled = [square_of(ball)] + taken.map(square_of)
  if every square in 0..square_count { filled.has(square) } {
    proof pigeonhole(range_list(0, square_count), square => square, filled)
  }

  spec empty = range_list(0, square_count).first_where(square => not filled.has(square)) else 0
  spec place = grid_point(deep_in(empty))
  prove 0 <= empty < square_count and not filled.has(empty)
  proof crowds_own_square(ball, empty)
  prove every other in taken { not place.is_within(marker_spacing, other) } by {
    prove square_of(other) != empty
    crowds_own_square(other, empty)
  }

  deep_in(empty)
}

proof fn crowds_own_square(point: Point, square: Int) {
  require is_inside(point) and 0 <= square < square_count
  claim square_of(point) == square
    or not grid_point(deep_in(square)).is_within(crowding_distance, point)
}

spec fn square_of(point: Point) -> Int {
  point.y / square_size * squares_across + point.x / square_size
}

// The cell that's one in from the square's top left, both across and down.
spec fn deep_in(square: Int) -> Int {
  column = square % squares_across * cells_across_square + 1
  row = square / squares_across * cells_across_square + 1
  row * cells_across + column
}
