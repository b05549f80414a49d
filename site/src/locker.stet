// Which course is open, and the rounds and bests that this browser has saved.
import json
import router
import storage
import ./best { Best }
import ./course { CourseNumber }
import ./designer { design }
import ./round { Round }
import ./saved_bests { SavedBests, loses_bests, read_bests }
import ./saved_rounds { SavedRounds, loses_rounds, read_saved }

// The bests have a text of their own, so that no damage to one text reaches the other.
const rounds_key = "rounds"
const bests_key = "bests"

live locker = storage.slot(rounds_key, SavedRounds {}, from_text: read_saved)
live bests = storage.slot(bests_key, SavedBests {}, from_text: read_bests)

// It's read once, so that playing in one tab doesn't move another to a different course.
var default_course: CourseNumber = @locker.value.last_played

pub live course_number: CourseNumber = course_in_address() else @default_course
pub live course = design(@course_number)
pub live round = @locker.value.round(@course_number, @course)
pub live best = @bests.value.best(@course_number, @course, @round)

pub live saved_rounds = @locker.value
pub live saved_bests = @bests.value

fn course_in_address() -> CourseNumber? {
  CourseNumber.of(try (try router.query("course")).to_int())
}

// The address always names the course, so that it can be sent to a friend.
task name_course_in_address {
  run while course_in_address() is none

  router.replace("?course={@course_number}")
}

pub fn open_course(number: CourseNumber) { router.push("?course={number}") }

// These two are so only until the next save, which replaces the damaged text.
pub fn has_lost_rounds() -> Bool {
  Storage.get(:local, rounds_key) is some(text) and loses_rounds(text)
}

pub var has_lost_bests = Storage.get(:local, bests_key) is some(text) and loses_bests(text)

// Returns the best that the change had to beat.
pub fn save(changed: Round) -> Best? {
  (number, played, seen) = (copy @course_number, copy @course, copy @round)
  change = @locker.change(it => it.keep(number, played, seen, changed))
  to_beat = @bests.change(it => it.note(number, played, change))
  if @has_lost_bests { replace_damaged_bests() }
  to_beat
}

// A slot writes only when its value changes, and most moves make no best. The damage would then be
// reported at every reload, until there was a new one.
fn replace_damaged_bests() {
  @has_lost_bests = false
  text = Storage.get(:local, bests_key) else return
  if loses_bests(text) and Storage.set(:local, "{bests_key}.replaced", text) {
    _ = Storage.set(:local, bests_key, json.encode(@bests.value))
  }
}
