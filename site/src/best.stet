// Which of a player's rounds is their best on a course.
import ./course { Course, hole_count, hole_indexes }
import ./round { Round }
import ./scorecard { Scorecard }

// Only `Best.of` makes one, so its total always comes from a replay.
pub type Best { pub readonly round: Round, pub readonly total: Int }
  claim not @round.is_borrowed

pub fn Best.of(course: Course, round: Round) -> Best? {
  claim (result is not none)
    == (not round.is_borrowed
      and every index in 0..hole_count { round.strokes_on(course, index) is not none })
  claim if result is some(best) {
    best.round == round
      and best.total == hole_indexes.sum(index => round.strokes_on(course, index) else 0)
  }

  if round.is_borrowed { return none }
  card = Scorecard(course, round)
  if card.is_complete() { Best { round, total: card.total } } else { none }
}

// A tie keeps the earlier one.
pub fn better(earlier: Best?, later: Best?) -> Best? {
  claim result == if is_no_worse(earlier, later) { earlier } else { later }

  (standing, rival) = (earlier else return later, later else return earlier)
  if rival.total < standing.total { rival } else { standing }
}

// Having no best is worse than having any.
pub spec fn is_no_worse(best: Best?, other: Best?) -> Bool {
  if other is some(rival) { best is some(mine) and mine.total <= rival.total }
}
