import ./fixtures { square_course, square_swings }

fn round_after(numbers: [SwingNumber]) -> Round {
  var round = Round { ..Round(), swings: square_swings }
  for number in numbers { round.play(square_course(), 4, number) }
  round
}

test "no stroke is taken once the ball has dropped" {
  expect round_after([1, 1, 2]).plans[4] == [1, 1]
}

test "no more than six strokes are taken" {
  expect round_after([2, 3, 2, 3, 2, 3, 2]).plans[4] == [2, 3, 2, 3, 2, 3]
}
