// Reading a saved list that has an entry for each course, when some of them may be damaged.
import json { Json, RawJson }
import ./course { CourseNumber }

// Reads the entries one by one, so that a damaged one costs nothing but itself.
pub fn read_entries<T: Json + Copy + Equal + Owned>(parts: [RawJson]) -> Map<CourseNumber, T> {
  var entries = Map<CourseNumber, T>()
  for part in parts {
    if read_entry<T>(part) is some((number, entry)) { entries[number] = entry }
  }

  entries
}

pub fn read_entry<T: Json + Owned>(part: RawJson) -> (CourseNumber, T)? {
  json.try_decode<(CourseNumber, T)>(part.text())
}
