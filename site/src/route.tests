import ./fixtures { open_hole, square_swings }

fn score_of(plan: Plan) -> Int? { replay(open_hole(), square_swings, plan).score() }

expect score_of([]) is none
expect score_of([1]) is none
expect score_of([1, 1]) == 2
expect score_of([1, 2, 1]) is none
expect score_of([2, 1, 1, 3]) == 4

// Strokes that come after the ball has dropped aren't played.
expect score_of([1, 1, 2, 2]) == 2

test "each shot starts where the last one ended" {
  route = replay(open_hole(), square_swings, [2, 1])
  expect route.shots.map(shot => (shot.path[0].at.x, shot.path[0].at.y))
    == [(15_000, 75_000), (15_000, 45_000)]
  expect route.ball == Point { x: 45_000, y: 45_000 }
}
