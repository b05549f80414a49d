expect Swing.along(0.0, -40.0) == Swing { aim: 0, strength: 40 }
expect Swing.along(30.0, 0.0) == Swing { aim: 90, strength: 30 }
expect Swing.along(-30.0, 40.0) == Swing { aim: 217, strength: 50 }
expect Swing.along(-0.1, -500.0) == Swing { aim: 0, strength: 100 }
expect Swing.along(0.0, 0.0).strength == 5

expect Swing { aim: 359, strength: 99 }.nudged(2, 5) == Swing { aim: 1, strength: 100 }
expect Swing { aim: 0, strength: 6 }.nudged(-1, -5) == Swing { aim: 359, strength: 5 }

test "pointing at the tip of a swing gives that swing" (swing: Swing) {
  (x, y) = swing.offset(F64(swing.strength))
  expect Swing.along(x, y) == swing
}
