import ./course { last_course }
import ./shot { hit }

fn expect_sound(course: Course) {
  expect course.total_par() == 28
  expect Set.of(course.holes.map(hole => hole.name)).size == 9
  for index, hole in course.holes {
    par = course.par(index)
    expect shortest_plan(hole, course.designer_swings, hole.tee, 6)?.size == par
    expect shortest_plan(hole, starting_swings, hole.tee, par) is none
    expect hole.green.is_open(hole.cup) and not hole.green.is_sandy(hole.cup)
    expect not hole.green.sand.is_empty()

    // Past the opening holes, the sand is part of the designer's solution.
    swept = Hole { ..hole, green: Green { tiles: hole.green.tiles } }
    if par > 2 {
      expect replay(swept, course.designer_swings, course.designer_plans[index])
        != replay(hole, course.designer_swings, course.designer_plans[index])
    }
  }
}

fn mixed(fingerprint: Int, point: Point) -> Int {
  ((fingerprint * 100_003 + point.x) % 1_000_000_007 * 100_003 + point.y) % 1_000_000_007
}

// It depends on the order of the holes, and on swings of every aim and strength, since a player's
// are not the designer's.
fn with_hole(fingerprint: Int, hole: Hole) -> Int {
  var next = mixed(mixed(fingerprint, hole.tee), hole.cup)
  for patch in hole.green.sand { next = mixed(next + patch.radius, patch.center) }
  for _ in 0..4 {
    swing = Swing { aim: next % 360, strength: 5 + next / 360 % 96 }
    next = mixed(next, hit(hole, hole.tee, swing).end)
  }

  next
}

test "every course can be designed, and has an honest par" {
  set_time_limit(5m)
  var fingerprint = 0
  for number in 1..=last_course {
    course = design(number)
    expect_sound(course)
    for hole in course.holes { fingerprint = with_hole(fingerprint, hole) }
  }

  // If this changes, then so have the courses that people's saved rounds were played on.
  expect fingerprint == 831_956_035
}

test "a course is refused if its swings don't finish it" {
  course = design(1)
  expect Course.checked(course.holes, course.designer_swings, course.designer_plans) is not none
  expect Course.checked(course.holes, starting_swings, course.designer_plans) is none
  expect Course.checked([], course.designer_swings, []) is none
}
