import ./fixtures { open_hole, square_swings }
import ./swing { Swing }
import ./words { hint_text }

fn hint_after(plan: Plan, swings: Swings = square_swings) -> Text {
  hint_text(hint(open_hole(), swings, plan))
}

expect hint_after([]) == "Play swing 1 next, and you can finish in 2."
expect hint_after([2, 1, 1]) == "Play swing 3 next, and you can finish in 4."
expect hint_after([2, 3, 2, 3]) == "Play swing 1 next, and you can finish in 6."
expect hint_after([2, 3, 2, 3, 2]) == "Restart with swing 1, and you can finish in 2."
expect hint_after([2, 1, 1, 3]) == "Restart with swing 1, and you can finish in 2."
expect hint_after([1, 1]) == "These swings can't do it in fewer strokes."

expect hint_after([], swings: Swings { ..square_swings, first: Swing { aim: 0, strength: 5 } })
  == "These swings can't finish this hole in 6 strokes. Adjust one."
