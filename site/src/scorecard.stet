// The result of replaying a whole round with the swings that it has now.
import ./course { Course, hole_count }
import ./round { Round }
import ./route { Route, replay }
import ./shot { cup_radius }

pub type Scorecard {
  pub readonly routes: List<Route>,
  pub readonly solved: Int,
  pub readonly total: Int,
}
  claim @routes.size == hole_count
  claim @solved == @routes.count(route => route.is_holed)
  // The total includes only the holes that are solved.
  claim @total == @routes.sum(route => route.score() else 0)

pub fn Scorecard.new(course: Course, round: Round) -> Scorecard {
  claim every index in 0..hole_count {
    result.routes[index].score() == round.strokes_on(course, index)
  }

  // The shots that are there to be drawn are those of the same replay.
  claim every index, route in result.routes {
    route == replay(course.holes[index], round.swings, round.plans[index])
  }

  // Nobody is told that a hole is solved when the ball is somewhere else, or that it isn't when
  // they've hit the ball into the cup.
  claim every index, route in result.routes {
    route.is_holed
      == (round.plans[index].size > 0 and route.ball.is_within(cup_radius, course.holes[index].cup))
  }

  var routes = List<Route>()
  for index, hole in course.holes { routes.push(replay(hole, round.swings, round.plans[index])) }
  Scorecard {
    solved: routes.count(route => route.is_holed),
    total: routes.sum(route => route.score() else 0),
    routes,
  }
}

pub fn Scorecard.is_complete(self) -> Bool { @solved == hole_count }

// How far the total is over par, counting the par of the solved holes alone.
pub fn Scorecard.over_par(self, course: Course) -> Int {
  var over = 0
  for index, route in @routes {
    if route.score() is some(strokes) { over += strokes - course.par(index) }
  }

  over
}
