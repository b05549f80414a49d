// Where each swing's number is drawn on the green.
import ./green { Point, green_size }
import ./swing { SwingNumber }

// The radius of the ball's grip and that of a marker. Any nearer, and the grip takes its clicks.
const crowding_distance = 9500

// A marker's width, and a little more.
const marker_spacing = 5600

const pin_spacing = 6000
const pin_length = 10_000

fn is_inside(point: Point) -> Bool { 0 <= point.x <= green_size and 0 <= point.y <= green_size }

fn is_clear(place: Point, ball: Point, others: [Point]) -> Bool {
  proved require is_inside(place) and is_inside(ball) and others.all(is_inside)
  claim never panics

  not place.is_within(crowding_distance, ball)
    and others.all(other => not place.is_within(marker_spacing, other))
}

// `spots` has where each swing would land, in order. A marker is on its spot, unless that's too
// near the ball or another's spot. Then it stands on a pin, which keeps it off the cup too.
pub fn marker_places(ball: Point, cup: Point, spots: [Point]) -> List<Point> {
  require is_inside(ball) and is_inside(cup) and spots.size == 3 and spots.all(is_inside)
  claim result.size == spots.size
  claim every index, place in result {
    every earlier in 0..index { not place.is_within(marker_spacing, result[earlier]) }
  }

  claim every place in result {
    is_inside(place) and not place.is_within(crowding_distance, ball)
  }

  // No marker hides where another swing lands, and none on a pin hides the cup.
  claim every index, place in result {
    place == spots[index] or not place.is_within(marker_spacing, cup)
  }

  claim every index, place in result {
    every other, spot in spots { other == index or not place.is_within(marker_spacing, spot) }
  }

  // A marker that has room isn't moved.
  claim every index, spot in spots {
    result[index] == spot or spot.is_within(crowding_distance, ball) or any other in 0..3 {
      other != index and spot.is_within(marker_spacing, spots[other])
    }
  }

  var places = List<Point>()
  for index, spot in spots {
    places.push(
      if is_clear(spot, ball, spots[..index] + spots[index + 1..]) {
        spot
      } else {
        pin_place(ball, spot, index + 1, spots + copy places + [cup])
      }
    )
  }

  places
}

// A spot by the ball has its pin in a row that's toward the middle of the picture, if there's room.
// Any other pin is as short as it can be.
fn pin_place(ball: Point, spot: Point, number: SwingNumber, taken: [Point]) -> Point {
  proved require is_inside(ball) and taken.all(is_inside) and taken.size <= 6
  claim is_inside(result) and is_clear(result, ball, taken)

  in_row = Point {
    x: ball.x.clamp(pin_spacing, green_size - pin_spacing) + (2 - number) * pin_spacing,
    y: if ball.y < green_size / 2 { ball.y + pin_length } else { ball.y - pin_length },
  }

  if spot.is_within(crowding_distance, ball) and is_clear(in_row, ball, taken) { return in_row }
  nearest_room(ball, spot, taken) else panic("so few points can't crowd the whole grid")
}

// A pin can end on any point of a grid of twelve by twelve.
fn grid_point(cell: Int) -> Point {
  Point { x: 3750 + cell % 12 * 7500, y: 3750 + cell / 12 * 7500 }
}

fn nearest_room(ball: Point, spot: Point, taken: [Point]) -> Point? {
  proved require is_inside(ball) and taken.all(is_inside) and taken.size <= 6
  claim result is not none
  claim if result is some(place) { is_inside(place) and is_clear(place, ball, taken) }

  var nearest: Point? = none
  for cell in 0..144 {
    invariant nearest is not none or cell <= clear_cell(ball, taken)

    place = grid_point(cell)
    if nearest is some(found) and squared_distance(found, spot) <= squared_distance(place, spot) {
      continue
    }

    if is_clear(place, ball, taken) { nearest = place }
  }

  nearest
}

fn squared_distance(from: Point, to: Point) -> Int {
  (to.x - from.x).pow(2) + (to.y - from.y).pow(2)
}

// Cut the green into nine squares, each with a point of the grid deep inside it. Only something in
// the same square can crowd that point, so it would take nine things to crowd them all.
spec fn clear_cell(ball: Point, taken: [Point]) -> Int {
  require is_inside(ball) and taken.all(is_inside) and taken.size <= 6
  claim 0 <= result < 144 and is_clear(grid_point(result), ball, taken)

  spec filled = [square_of(ball)] + taken.map(square_of)
  if every square in 0..9 { filled.has(square) } {
    proof pigeonhole(range_list(0, 9), square => square, filled)
  }

  spec empty = range_list(0, 9).first_where(square => not filled.has(square)) else 0
  spec place = grid_point(deep_in(empty))
  prove 0 <= empty < 9 and not filled.has(empty)
  proof crowds_own_square(ball, empty)
  prove every other in taken { not place.is_within(marker_spacing, other) } by {
    prove square_of(other) != empty
    crowds_own_square(other, empty)
  }

  deep_in(empty)
}

proof fn crowds_own_square(point: Point, square: Int) {
  require is_inside(point) and 0 <= square < 9
  claim square_of(point) == square
    or not grid_point(deep_in(square)).is_within(crowding_distance, point)
}

spec fn square_of(point: Point) -> Int { point.x / 30_000 + point.y / 30_000 * 3 }
spec fn deep_in(square: Int) -> Int { 13 + square % 3 * 4 + square / 3 * 48 }
