// The result of replaying a whole round with the swings that it has now.
import ./course { Course, hole_count, hole_indexes }
import ./round { Round }
import ./route { Route, replay }
import ./shot { cup_radius }

pub type Scorecard {
  pub readonly routes: List<Route>,
  pub readonly solved: Int,
  pub readonly total: Int,
}
  claim @routes.size == hole_count
  claim @solved == @routes.count(route => route.is_holed)
  // The total includes only the holes that are solved.
  claim @total == @routes.sum(route => route.score() else 0)

pub fn Scorecard.new(course: Course, round: Round) -> Scorecard {
  claim every index in 0..hole_count {
    result.routes[index].score() == round.strokes_on(course, index)
  }

  // The shots that are there to be drawn are those of the same replay.
  claim every index, route in result.routes {
    route == replay(course.holes[index], round.swings, round.plans[index])
  }

  // Nobody is told that a hole is solved when the ball is somewhere else, or that it isn't when
  // they've hit the ball into the cup.
  claim every index, route in result.routes {
    route.is_holed
      == (round.plans[index].size > 0 and route.ball.is_within(cup_radius, course.holes[index].cup))
  }

  var routes = List<Route>()
  for index, hole in course.holes { routes.push(replay(hole, round.swings, round.plans[index])) }
  Scorecard {
    solved: routes.count(route => route.is_holed),
    total: routes.sum(route => route.score() else 0),
    routes,
  }
}

pub fn Scorecard.is_complete(self) -> Bool {
  claim result == @routes.all(route => route.is_holed)

  @solved == hole_count
}

// The par of those that are solved among the first few holes.
spec fn Scorecard.solved_par(self, course: Course, holes: Int) -> Int {
  hole_indexes.sum(index => if index < holes and @routes[index].is_holed {
    course.par(index)
  } else {
    0
  })
}

// How far the total is over par, counting the par of the solved holes alone.
pub fn Scorecard.over_par(self, course: Course) -> Int {
  claim result == @total - @solved_par(course, hole_count)

  // A hole that isn't solved is never a way to get under par.
  claim if @solved == 0 { result == 0 }
  claim if @is_complete() { result == @total - course.total_par() }

  var over = 0
  for index, route in @routes {
    invariant over == @routes[..index].sum(done => done.score() else 0) - @solved_par(course, index)

    if route.score() is some(strokes) { over += strokes - course.par(index) }
  }

  over
}
