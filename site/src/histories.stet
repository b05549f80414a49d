// The changes that this tab can undo and redo, for each course that it has played.
import extra/undo { History }
import ./course { CourseNumber }
import ./round { Round }

// Steps can be retraced only from the round that they lead to. If what's saved is any other, then
// another tab has played that course since, and Undo would erase its work.
data Steps { history: History<Round>, lead_to: Round }

pub type Histories { courses: Map<CourseNumber, Steps> = Map() }

pub fn Histories.new() -> Histories { Histories {} }

spec fn differs_only_on(number: CourseNumber, after: Histories, before: Histories) -> Bool {
  every other: CourseNumber {
    other == number or after.courses.get(other) == before.courses.get(other)
  }
}

pub fn Histories.can_undo(self, number: CourseNumber, now: Round) -> Bool {
  @courses.get(number) is some(steps) and steps.lead_to == now and steps.history.can_undo()
}

pub fn Histories.can_redo(self, number: CourseNumber, now: Round) -> Bool {
  @courses.get(number) is some(steps) and steps.lead_to == now and steps.history.can_redo()
}

pub fn Histories.record(edit self, number: CourseNumber, before: Round, after: Round) {
  claim differs_only_on(number, self, old self)
  claim @courses.get(number)?.lead_to == after

  edit steps = @courses.get_or_insert(number, Steps { history: History.new(), lead_to: before })
  if steps.lead_to != before { steps.history.clear() }
  steps.history.record(before)
  steps.lead_to = after
}

// These two give the round to go to.
pub fn Histories.undo(edit self, number: CourseNumber, now: Round) -> Round? {
  claim differs_only_on(number, self, old self)
  claim if result is not none { (old @courses).get(number)?.lead_to == now }

  if not @can_undo(number, now) { return none }
  edit steps = @courses[number]
  steps.history.undo(edit steps.lead_to)
  steps.lead_to
}

pub fn Histories.redo(edit self, number: CourseNumber, now: Round) -> Round? {
  claim differs_only_on(number, self, old self)
  claim if result is not none { (old @courses).get(number)?.lead_to == now }

  if not @can_redo(number, now) { return none }
  edit steps = @courses[number]
  steps.history.redo(edit steps.lead_to)
  steps.lead_to
}
