// Nine holes, together with the three swings that are known to finish them.
import ./route { Plan, replay, sinks_after }
import ./shot { Hole }
import ./swing { Swings }

pub const hole_count = 9
pub const last_course = 999

pub type CourseNumber = Int where 1 <= it <= last_course

// Holes are counted from 0 in the code, and from 1 on the page.
pub type HoleIndex = Int where 0 <= it < hole_count

pub const hole_indexes: List<HoleIndex> = [0, 1, 2, 3, 4, 5, 6, 7, 8]

pub type Course {
  pub readonly holes: List<Hole>,
  pub readonly designer_swings: Swings,
  pub readonly designer_plans: List<Plan>,
}
  claim @holes.size == hole_count and @designer_plans.size == hole_count
  // The designer's swings finish every hole, with the last stroke of its plan.
  claim every index, plan in @designer_plans {
    sinks_after(@holes[index], @designer_swings, @holes[index].tee, plan) == plan.size
  }

// This is the only way to make a course, so a designer's work is always played before it's used.
pub fn Course.checked(take holes: List<Hole>, swings: Swings, take plans: List<Plan>) -> Course? {
  claim (result is not none)
    == (holes.size == hole_count and plans.size == hole_count and every index, plan in plans {
      sinks_after(holes[index], swings, holes[index].tee, plan) == plan.size
    })

  claim if result is some(course) {
    course.holes == holes and course.designer_swings == swings and course.designer_plans == plans
  }

  if holes.size != hole_count or plans.size != hole_count { return none }
  for index, plan in plans {
    if replay(holes[index], swings, plan).score() != plan.size { return none }
  }

  Course { holes, designer_swings: swings, designer_plans: plans }
}

pub fn Course.par(self, index: HoleIndex) -> Int {
  claim result
    == sinks_after(@holes[index], @designer_swings, @holes[index].tee, @designer_plans[index])

  @designer_plans[index].size
}

pub fn Course.total_par(self) -> Int {
  claim result == hole_indexes.sum(index => @par(index))

  @designer_plans.sum(plan => plan.size)
}
