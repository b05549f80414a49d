import ./fixtures { square_course, square_swings }

fn round_after(numbers: [SwingNumber]) -> Round {
  var round = Round { ..Round(), swings: square_swings }
  for number in numbers { round.play(square_course(), 4, number) }
  round
}

test "no stroke is taken once the ball has dropped" {
  expect round_after([1, 1, 2]).plans[4] == [1, 1]
}

test "no more than six strokes are taken" {
  expect round_after([2, 3, 2, 3, 2, 3, 2]).plans[4] == [2, 3, 2, 3, 2, 3]
}

test "a round is saved as its swings and its lists of swing numbers" {
  swings = `{"first":{"aim":90,"strength":25},"second":{"aim":0,"strength":25},"third":{"aim":180,"strength":25}}`
  expect json.encode(round_after([2, 1]))
    == `{"swings":` + swings + `,"plans":[[],[],[],[],[2,1],[],[],[],[]]}`
}

test "a saved round that breaks the rules can't be read" {
  saved = json.encode(round_after([2, 1]))
  expect json.try_decode<Round>(saved) == round_after([2, 1])
  for damage in ["[2,4]", "[1,1,1,1,1,1,1]", "[2],[1]"] {
    expect json.try_decode<Round>(saved.replace("[2,1]", damage)) is none
  }
}
