// The rounds that a browser has saved, and how they're read back.
import json { Json, RawJson }
import ./course { CourseNumber }
import ./round { Round }

pub data SavedRounds { rounds: Map<CourseNumber, Round> = Map(), last_played: CourseNumber = 1 }
pub SavedRounds is Json { is_saved = true }

// The same text, with each of its parts still to be read.
data Parts { rounds: List<RawJson> = [], last_played: RawJson? = none }
Parts is Json

pub fn read_saved(text: Str) -> SavedRounds? {
  json.try_decode<SavedRounds>(text) else salvage(text)
}

pub proof fn reads_back(saved: SavedRounds) { claim read_saved(json.encode(saved)) == saved }

// Reads the parts one by one, so that a damaged part costs nothing but itself.
fn salvage(text: Str) -> SavedRounds? {
  claim (result is none) == (json.try_decode<Parts>(text) is none)

  // A course that has a sound round in the text never loses it, and no round is made up.
  claim if result is some(saved) and json.try_decode<Parts>(text) is some(parts) {
    (every part in parts.rounds {
      if read_round(part) is some((number, _)) { saved.rounds.has(number) }
    })
      and every number, round in saved.rounds {
        any part in parts.rounds { read_round(part) == some((number, round)) }
      }
  }

  parts = try json.try_decode<Parts>(text)
  var saved = SavedRounds {}
  for part in parts.rounds {
    if read_round(part) is some((number, round)) { saved.rounds[number] = round }
  }

  if parts.last_played is some(part)
      and json.try_decode<CourseNumber>(part.text()) is some(number) {
    saved.last_played = number
  }

  saved
}

fn read_round(part: RawJson) -> (CourseNumber, Round)? {
  json.try_decode<(CourseNumber, Round)>(part.text())
}
