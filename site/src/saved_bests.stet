// The best round on each course that a browser has saved, and how they're changed.
import json { Json }
import ./best { Best, better, is_no_worse }
import ./course { Course, CourseNumber, hole_count }
import ./round { Round }
import ./route { Plan }
import ./saved_rounds { Change, SavedRounds }
import ./swing { Swings }

pub data SavedBest { swings: Swings, plans: List<Plan> } where plans.size == hole_count
pub SavedBest is Json

// What's saved is replayed, and not trusted.
pub fn SavedBest.on(self, course: Course) -> Best? {
  Best.of(course, Round { swings: @swings, plans: @plans, is_borrowed: false })
}

pub data SavedBests { bests: Map<CourseNumber, SavedBest> = Map() }
pub SavedBests is Json { is_saved = true }

pub fn SavedBests.get(self, number: CourseNumber, course: Course) -> Best? {
  (try @bests.get(number)).on(course)
}

// The best that a player is shown. Their present round counts too, since an old save has no bests.
pub fn SavedBests.best(self, number: CourseNumber, course: Course, present: Round) -> Best? {
  better(@get(number, course), Best.of(course, present))
}

// Makes the round its course's best, if it can be one, and there's none or its total is lower.
fn SavedBests.offer(edit self, number: CourseNumber, course: Course, round: Round) {
  spec was = (old self).get(number, course)
  spec rival = Best.of(course, round)
  claim @get(number, course) == if is_no_worse(was, rival) { was } else { rival }
  claim every other: CourseNumber {
    other == number or @bests.get(other) == (old @bests).get(other)
  }

  claim is_no_worse(@get(number, course), was)
  claim if round.is_borrowed { identical(self, old self) }

  offered = Best.of(course, round) else return
  if @get(number, course) is some(standing) and standing.total <= offered.total { return }
  @bests[number] = SavedBest { swings: round.swings, plans: round.plans }
}

// Keeps the best of the rounds that a save involved, and returns the best that the change had to
// beat. The rounds that it replaces come first, since one from an old save isn't a saved best yet.
pub fn SavedBests.note(edit self, number: CourseNumber, course: Course, change: Change) -> Best? {
  claim result
    == better((old self).best(number, course, change.seen), Best.of(course, change.replaced))
  claim @get(number, course)
    == better(better(result, Best.of(course, change.changed)), Best.of(course, change.saved))
  claim every other: CourseNumber {
    other == number or @bests.get(other) == (old @bests).get(other)
  }

  @offer(number, course, change.seen)
  @offer(number, course, change.replaced)
  to_beat = @get(number, course)
  @offer(number, course, change.changed)
  @offer(number, course, change.saved)
  to_beat
}

// No change makes a best worse, whatever the change is, and whatever another tab has just saved.
pub proof fn saving_is_safe(
  rounds: SavedRounds,
  bests: SavedBests,
  number: CourseNumber,
  course: Course,
  seen: Round,
  changed: Round,
) {
  // A finished round counts even if another tab's save keeps it from being saved whole.
  claim if best_after(rounds, bests, number, course, seen, changed) returns after {
    is_no_worse(after, bests.best(number, course, rounds.round(number, course)))
      and is_no_worse(after, bests.best(number, course, seen))
      and is_no_worse(after, Best.of(course, changed))
  }

  prove Round().strokes_on(course, 0) is none
  prove Best.of(course, Round()) is none
}

// This is only for the claims above. It takes the steps that the locker does.
fn best_after(
  take rounds: SavedRounds,
  take bests: SavedBests,
  number: CourseNumber,
  course: Course,
  seen: Round,
  changed: Round,
) -> Best? {
  _ = bests.note(number, course, rounds.merge_change(number, course, seen, changed))
  bests.best(number, course, rounds.round(number, course))
}
