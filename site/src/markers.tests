type Place = Int where 0 <= it < green_size

test "a short putt's pin is in the row by the ball" {
  (ball, cup) = (Point { x: 35_000, y: 25_000 }, Point { x: 70_000, y: 80_000 })
  spots = [Point { x: 10_000, y: 50_000 }, cup, Point { x: 37_000, y: 25_000 }]
  expect marker_places(ball, cup, spots) == [spots[0], cup, Point { x: 29_000, y: 35_000 }]
}

// The longest is the third in a corner of the green, which goes 11,250 across and as far down.
test "three swings that sink the ball from afar have short pins" (x: Place, y: Place) {
  (ball, cup) = (Point { x: (x + green_size / 2) % green_size, y }, Point { x, y })
  expect marker_places(ball, cup, [cup, cup, cup]).all(place => place.is_within(16_000, cup))
}
