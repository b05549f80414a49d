import ./fixtures { open_hole, square_swings }
import ./route { Plan, replay }
import ./swing { Swings }

test "a ball slows steadily, so it's three quarters of the way there at half time" {
  route = replay(open_hole(), square_swings, [2, 1])
  each_stroke = duration(route.shots) / 2.0
  expect so_far(route, 0.0).ball == Point { x: 15_000, y: 75_000 }
  expect so_far(route, each_stroke * 0.5).ball == Point { x: 15_000, y: 52_500 }
  expect so_far(route, each_stroke * 1.5).ball == Point { x: 37_500, y: 45_000 }
}

test "a route is only shown as holed once it's over" (swings: Swings, plan: Plan, percent: u8) {
  route = replay(open_hole(), swings, plan)
  shown = so_far(route, duration(route.shots) * F64(percent) / 100.0)
  if percent < 100 { expect not shown.is_holed }
  if percent > 100 { expect shown == route }
}
