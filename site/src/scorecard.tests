import ./fixtures { square_course, square_swings }
import ./swing { Swing }

// Holes 1 and 2 are solved, hole 3 isn't, and hole 4 has a stroke left over.
fn mixed_round() -> Round {
  Round {
    ..Round(),
    swings: square_swings,
    plans: [[1, 1], [2, 1, 1, 3], [2, 2, 1], [1, 1, 3], [], [], [], [], []],
  }
}

fn figures(round: Round) -> (Int, Int, Int) {
  card = Scorecard(square_course(), round)
  (card.solved, card.total, card.over_par(square_course()))
}

expect figures(Round()) == (0, 0, 0)
expect figures(mixed_round()) == (3, 8, 2)

test "changing a swing drops the holes that it breaks, and changing it back restores them" {
  var round = mixed_round()
  round = round.with_swing(3, Swing { aim: 180, strength: 10 })
  expect figures(round) == (2, 4, 0)
  round = round.with_swing(3, square_swings.third)
  expect figures(round) == (3, 8, 2)
}

test "a stronger swing can finish a hole sooner than its list does" {
  var round = mixed_round()
  round = round.with_swing(1, Swing { aim: 90, strength: 50 })
  expect Scorecard(square_course(), round).routes[0].score() == 1
}
