// Where a swing's number is drawn on the green.
import ./green { Point, green_size }
import ./swing { SwingNumber, swing_numbers }

// The radius of the ball's grip and that of a marker. Any nearer, and the grip takes its clicks.
const crowding_distance = 9500

// A marker's width, and a little more.
const marker_spacing = 5600

const pin_spacing = 6000
const pin_length = 10_000

// `spots` has where each swing would land, in order.
pub fn marker_places(ball: Point, spots: [Point]) -> List<Point> {
  require 0 <= ball.x < green_size and 0 <= ball.y < green_size and spots.size == 3
  claim result.size == spots.size
  claim every index, place in result {
    every earlier in 0..index { not place.is_within(marker_spacing, result[earlier]) }
  }

  swing_numbers.map(number => marker_place(ball, spots[number - 1], number))
}

// A marker is on the spot where its swing lands. If that's too near the ball, it stands on a pin,
// in a row that's toward the middle of the picture.
fn marker_place(ball: Point, spot: Point, number: SwingNumber) -> Point {
  require 0 <= ball.x < green_size and 0 <= ball.y < green_size
  claim not result.is_within(crowding_distance, ball)
  claim result == spot or spot.is_within(crowding_distance, ball)
  claim result == spot or (0 <= result.x <= green_size and 0 <= result.y <= green_size)

  if not spot.is_within(crowding_distance, ball) { return spot }
  Point {
    x: ball.x.clamp(pin_spacing, green_size - pin_spacing) + (2 - number) * pin_spacing,
    y: if ball.y < green_size / 2 { ball.y + pin_length } else { ball.y - pin_length },
  }
}
