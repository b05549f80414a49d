// How far a player has got on each course, for the list of their courses.
import ./best { Best, better }
import ./course { Course, CourseNumber, last_course }
import ./round { Round }
import ./saved_bests { SavedBest, SavedBests }
import ./saved_rounds { SavedRound, SavedRounds }
import ./scorecard { Scorecard }
import ./swing { starting_swings }

// All that's saved for one course.
pub data Played { round: SavedRound?, best: SavedBest? }

pub fn Played.of(rounds: SavedRounds, bests: SavedBests, number: CourseNumber) -> Played {
  Played { round: rounds.rounds.get(number), best: bests.bests.get(number) }
}

pub fn Played.is_begun(self) -> Bool {
  @round is some(round)
    and (round.swings != starting_swings or round.plans.any(plan => not plan.is_empty()))
}

// It takes too long to design every course, so this can't yet leave out a best that doesn't finish.
pub fn played_courses(rounds: SavedRounds, bests: SavedBests) -> List<CourseNumber> {
  claim every number: CourseNumber {
    result.has(number) == (Played.of(rounds, bests, number).is_begun() or bests.bests.has(number))
  }

  claim every later in 1..result.size { result[later - 1] < result[later] }

  var numbers = List<CourseNumber>()
  for number in 1..=last_course {
    invariant every other: CourseNumber {
      numbers.has(other)
        == (other < number
          and (Played.of(rounds, bests, other).is_begun() or bests.bests.has(other)))
    }

    if Played.of(rounds, bests, number).is_begun() or bests.bests.has(number) {
      numbers.push(number)
    }
  }

  numbers
}

pub data Figures { solved: Int, total: Int, is_borrowed: Bool, best: Int?, par: Int }

pub fn Played.figures(self, course: Course) -> Figures {
  round = @round?.on(course) else Round()
  card = Scorecard(course, round)
  best = better(if @best is some(saved) { saved.on(course) } else { none }, Best.of(course, round))
  Figures {
    solved: card.solved,
    total: card.total,
    is_borrowed: round.is_borrowed,
    best: best?.total,
    par: course.total_par(),
  }
}

// A row says what its course would show if it were opened.
pub proof fn rows_are_true(
  rounds: SavedRounds,
  bests: SavedBests,
  number: CourseNumber,
  course: Course,
) {
  spec round = rounds.round(number, course)
  claim if Played.of(rounds, bests, number).figures(course) returns figures {
    figures.solved == Scorecard(course, round).solved
      and figures.total == Scorecard(course, round).total
      and figures.is_borrowed == round.is_borrowed
      and figures.best == bests.best(number, course, round)?.total
      and figures.par == course.total_par()
  }
}
