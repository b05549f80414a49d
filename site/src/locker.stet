// Which course is open, and the rounds that this browser has saved.
import router
import storage
import ./course { CourseNumber }
import ./designer { design }
import ./round { Round }
import ./saved_rounds { SavedRounds, loses_rounds, read_saved }

const storage_key = "rounds"

live locker = storage.slot(storage_key, SavedRounds {}, from_text: read_saved)

// It's read once, so that playing in one tab doesn't move another to a different course.
var default_course: CourseNumber = @locker.value.last_played

pub live course_number: CourseNumber = course_in_address() else @default_course
pub live course = design(@course_number)
pub live round = @locker.value.round(@course_number, @course)

fn course_in_address() -> CourseNumber? {
  CourseNumber.of(try (try router.query("course")).to_int())
}

// The address always names the course, so that it can be sent to a friend.
task name_course_in_address {
  run while course_in_address() is none

  router.replace("?course={@course_number}")
}

pub fn open_course(number: CourseNumber) { router.push("?course={number}") }

// This is so only until the next save, which replaces the damaged text.
pub fn has_lost_rounds() -> Bool {
  Storage.get(:local, storage_key) is some(text) and loses_rounds(text)
}

pub fn save(changed: Round) {
  (number, played, seen) = (copy @course_number, copy @course, copy @round)
  @locker.change(it => it.keep(number, played, seen, changed))
}
