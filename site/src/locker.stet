// Which course is open, and the rounds and bests that this browser has saved.
import json
import router
import storage
import ./best { Best }
import ./course { CourseNumber }
import ./designer { design }
import ./round { Round }
import ./salvage { Save, loses_entries, read_bests, read_rounds }
import ./saved_bests { SavedBests }
import ./saved_rounds { SavedRounds }

// The bests have a text of their own, so that no damage to one text reaches the other.
const rounds_key = "rounds"
const bests_key = "bests"

live rounds_slot = storage.slot(rounds_key, SavedRounds {}, from_text: read_rounds)
live bests_slot = storage.slot(bests_key, SavedBests {}, from_text: read_bests)

// It's read once, so that playing in one tab doesn't move another to a different course.
var default_course: CourseNumber = @rounds_slot.value.last_played

pub live course_number: CourseNumber = course_in_address() else @default_course
pub live course = design(@course_number)
pub live round = @rounds_slot.value.round(@course_number, @course)
pub live best = @bests_slot.value.best(@course_number, @course, @round)

pub live saved_rounds = @rounds_slot.value
pub live saved_bests = @bests_slot.value

fn course_in_address() -> CourseNumber? {
  CourseNumber.of(try (try router.query("course")).to_int())
}

// The address always names the course, so that it can be sent to a friend.
task name_course_in_address {
  run while course_in_address() is none

  router.replace("?course={@course_number}")
}

pub fn open_course(number: CourseNumber) { router.push("?course={number}") }

// The text that's saved under this key, if reading it loses anything.
fn damaged_text(key: Str, kind: Save) -> Text? {
  text = try Storage.get(:local, key)
  if loses_entries(kind, text) { text } else { none }
}

// These two say what the page found as it opened.
pub var has_lost_rounds = damaged_text(rounds_key, :rounds) is not none
pub var has_lost_bests = damaged_text(bests_key, :bests) is not none

// A slot replaces its damaged text only when its value changes. A move does that to the rounds, but
// most moves make no best, so the damage would be reported at every reload until there was one.
var must_replace_bests = @has_lost_bests

// Returns the best that the change had to beat.
pub fn save(changed: Round) -> Best? {
  (number, played, seen) = (copy @course_number, copy @course, copy @round)
  change = @rounds_slot.change(it => it.merge_change(number, played, seen, changed))
  to_beat = @bests_slot.change(it => it.note(number, played, change))
  if @must_replace_bests { replace_damaged_bests() }
  to_beat
}

fn replace_damaged_bests() {
  @must_replace_bests = false
  text = damaged_text(bests_key, :bests) else return
  if Storage.set(:local, "{bests_key}.replaced", text) {
    _ = Storage.set(:local, bests_key, json.encode(@bests_slot.value))
  }
}
