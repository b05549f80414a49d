// Advice on one hole, from a search of every list of swings that would fit on the card.
import ./route { Route, max_strokes }
import ./search { shortest_plan }
import ./shot { Hole }
import ./swing { Swings }

pub fn hint(hole: Hole, swings: Swings, route: Route) -> Text {
  best = shortest_plan(hole, swings, hole.tee, max_strokes)
    else return "These swings can't finish this hole in {max_strokes} strokes. Adjust one."
  if route.score() == best.size { return "These swings can't do it in fewer strokes." }

  played = route.shots.size
  if not route.is_holed
      and shortest_plan(hole, swings, route.ball, max_strokes - played) is some(rest) {
    return "Play swing {rest[0]} next, and you can finish in {played + rest.size}."
  }

  "Restart with swing {best[0]}, and you can finish in {best.size}."
}
