import ./fixtures { open_hole, square_swings }
import ./green { tile_center }
import ./route { Plan, replay }

expect shortest_plan(open_hole(), square_swings, tile_center(1, 7), 6) == some([1, 1])
expect shortest_plan(open_hole(), square_swings, tile_center(7, 4), 6) == some([3])
expect shortest_plan(open_hole(), square_swings, tile_center(1, 7), 1) is none

test "no plan beats the shortest" (swings: Swings, plan: Plan) {
  hole = open_hole()
  shortest = shortest_plan(hole, swings, hole.tee, plan.size)
  if shortest is some(found) { expect replay(hole, swings, found).score() == found.size }
  if replay(hole, swings, plan).score() is some(strokes) {
    expect (shortest?.size else 99) <= strokes
  }
}
