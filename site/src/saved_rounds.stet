// The rounds that a browser has saved, and how they're changed.
import json { Json }
import ./course { Course, CourseNumber, hole_count }
import ./round { Round }
import ./route { Plan }
import ./swing { SwingNumber, Swings, swing_numbers }

// A round that was saved before borrowing was marked doesn't say whether it's borrowed.
pub data SavedRound { swings: Swings, plans: List<Plan>, is_borrowed: Bool? = none }
  where plans.size == hole_count

pub SavedRound is Json

pub fn SavedRound.of(round: Round) -> SavedRound {
  claim every course: Course { result.on(course) == round }

  SavedRound { swings: round.swings, plans: round.plans, is_borrowed: round.is_borrowed }
}

pub fn SavedRound.on(self, course: Course) -> Round {
  is_borrowed = @is_borrowed else (@swings == course.designer_swings)
  Round { swings: @swings, plans: @plans, is_borrowed }
}

pub data SavedRounds {
  rounds: Map<CourseNumber, SavedRound> = Map(),
  last_played: CourseNumber = 1,
}

pub SavedRounds is Json { is_saved = true }

pub fn SavedRounds.round(self, number: CourseNumber, course: Course) -> Round {
  @rounds.get(number)?.on(course) else Round()
}

// The rounds that a save involved. Each pair is the same, unless another tab had just saved.
pub data Change { seen: Round, replaced: Round, changed: Round, saved: Round }

// Saves a player's change to the round that they had `seen`. Another tab may have saved that round
// since, and whichever swings and lists it changed stay as it left them.
pub fn SavedRounds.merge_change(
  edit self,
  number: CourseNumber,
  course: Course,
  seen: Round,
  changed: Round,
) -> Change {
  spec newest = (old @rounds).get(number)?.on(course) else seen
  claim result == Change { seen, replaced: newest, changed, saved: @round(number, course) }
  claim @last_played == number
  claim every other: CourseNumber {
    other == number or @rounds.get(other) == (old @rounds).get(other)
  }

  claim if newest == seen { @round(number, course) == changed }
  claim every index in 0..hole_count {
    source = if newest.plans[index] == seen.plans[index] { changed } else { newest }
    @round(number, course).plans[index] == source.plans[index]
  }

  claim every swing: SwingNumber {
    source = if newest.swings.get(swing) == seen.swings.get(swing) { changed } else { newest }
    @round(number, course).swings.get(swing) == source.swings.get(swing)
  }

  // A borrowed swing can't get into an unmarked round by way of another tab.
  claim if newest != seen {
    @round(number, course).is_borrowed == (newest.is_borrowed or changed.is_borrowed)
  }

  replaced = @rounds.get(number)?.on(course) else seen
  var merged = copy replaced
  merged.is_borrowed = changed.is_borrowed or (replaced.is_borrowed and replaced != seen)
  for index in 0..hole_count {
    if merged.plans[index] == seen.plans[index] { merged.plans[index] = changed.plans[index] }
  }

  for swing in swing_numbers {
    if merged.swings.get(swing) == seen.swings.get(swing) {
      merged.swings.set(swing, changed.swings.get(swing))
    }
  }

  @rounds[number] = SavedRound.of(merged)
  @last_played = number
  Change { seen, replaced, changed, saved: merged }
}

// Clearing the holes changes no saved swing and takes away no mark of borrowing, even if another
// tab has saved the round since it was `seen`.
pub proof fn clearing_is_safe(
  rounds: SavedRounds,
  number: CourseNumber,
  course: Course,
  seen: Round,
) {
  spec newest = rounds.rounds.get(number)?.on(course) else seen
  claim if saved_by_clearing(rounds, number, course, seen) returns after {
    (every swing: SwingNumber { after.swings.get(swing) == newest.swings.get(swing) })
      and (after.is_borrowed or not newest.is_borrowed)
  }
}

// This is only for the claim above. It takes the steps that the game does.
fn saved_by_clearing(
  take rounds: SavedRounds,
  number: CourseNumber,
  course: Course,
  seen: Round,
) -> Round {
  _ = rounds.merge_change(number, course, seen, seen.with_holes_cleared())
  rounds.round(number, course)
}
