import ./fixtures { square_course }
import ./round { Round, designers_round }

expect verdict(1, 2) == "A hole in one!"
expect verdict(2, 4) == "In the cup in 2: an eagle!"
expect verdict(2, 3) == "In the cup in 2: a birdie!"
expect verdict(3, 3) == "In the cup in 3: par."
expect verdict(4, 3) == "In the cup in 4: a bogey."

expect [-3, 0, 2].map(to_par) == ["−3", "Even", "+2"]

fn news_of(round: Round) -> Text {
  news(Scorecard(square_course(), round), square_course(), [], round.is_borrowed)
}

test "a finished round is compared with the designer's" {
  var round = designers_round(square_course())
  expect news_of(round) == "All nine in 18 strokes, with borrowed swings."
  round.is_borrowed = false
  expect news_of(round) == "All nine in 18 strokes! That matches the designer."
  round.plans[0] = [2, 3, 1, 1]
  expect news_of(round) == "All nine in 20 strokes! Can you get down to 18?"
  round.swings.first.strength = 50
  expect news_of(round) == "All nine in 11 strokes! You beat the designer by 7."
}

expect holes([2]) == "hole 3"
expect holes([0, 3, 6]) == "holes 1, 4 and 7"
