// Telling a hole that a change has broken from one that's merely unsolved. This is only for
// pointing it out, and has no part in the score.
import ./course { Course, HoleIndex, hole_count, hole_indexes }
import ./round { Round }
import ./route { Plan }
import ./scorecard { Scorecard }

// The list that was last seen to finish each hole.
pub type Solutions { plans: List<Plan?> } where plans.size == hole_count

pub fn Solutions.new() -> Solutions {
  claim every plan in result.plans { plan is none }

  Solutions { plans: List.filled_by(hole_count, _ => none) }
}

pub fn Solutions.note(edit self, round: Round, card: Scorecard) {
  claim every index: HoleIndex {
    if card.routes[index].is_holed {
      @plans[index] == round.plans[index]
    } else {
      @plans[index] == (old @plans)[index]
    }
  }

  for index in 0..hole_count {
    if card.routes[index].is_holed { @plans[index] = round.plans[index] }
  }
}

// A hole is lost whenever it has the list that last finished it, and that list no longer does.
pub fn Solutions.lost_holes(self, round: Round, card: Scorecard) -> List<HoleIndex> {
  claim every index: HoleIndex {
    result.has(index) == (not card.routes[index].is_holed and @plans[index] == round.plans[index])
  }

  hole_indexes.filter(
    index => not card.routes[index].is_holed and @plans[index] == round.plans[index]
  )
}

// Playing strokes and taking them back never loses a hole that was solved. All that they can do is
// to put back a list that an earlier change of swing had broken.
pub proof fn only_swings_lose_holes(course: Course, noted: Solutions, before: Round, after: Round) {
  claim if after.swings == before.swings {
    every index: HoleIndex {
      if lost_between(course, noted, before, after).has(index) {
        before.strokes_on(course, index) is none and noted.plans[index] == after.plans[index]
      }
    }
  }
}

// This is only for the claim above. It takes the steps that the game does.
fn lost_between(
  course: Course,
  take noted: Solutions,
  before: Round,
  after: Round,
) -> List<HoleIndex> {
  noted.note(before, Scorecard(course, before))
  noted.lost_holes(after, Scorecard(course, after))
}
