// Reading the saved texts, either of which may be damaged. Each lists an entry for each course, and
// a damaged entry costs nothing but itself.
import json { Json, RawJson }
import ./course { CourseNumber }
import ./saved_bests { SavedBest, SavedBests }
import ./saved_rounds { SavedRound, SavedRounds }

pub type Save = rounds | bests

// The same texts, with their parts still to be read.
data UnreadRounds is Json { rounds: List<RawJson>, last_played: RawJson? = none }
data UnreadBests is Json { bests: List<RawJson> }

pub fn read_rounds(text: Str) -> SavedRounds? {
  claim if json.try_decode<SavedRounds>(text) is none {
    result?.rounds == entries_in(:rounds, text).map(entries => salvage<SavedRound>(entries))
  }

  if json.try_decode<SavedRounds>(text) is some(sound) { return sound }
  unread = try json.try_decode<UnreadRounds>(text)
  var saved = SavedRounds { rounds: salvage<SavedRound>(unread.rounds) }
  if unread.last_played is some(part)
      and json.try_decode<CourseNumber>(part.text()) is some(number) {
    saved.last_played = number
  }

  saved
}

pub fn read_bests(text: Str) -> SavedBests? {
  claim if json.try_decode<SavedBests>(text) is none {
    result?.bests == entries_in(:bests, text).map(entries => salvage<SavedBest>(entries))
  }

  if json.try_decode<SavedBests>(text) is some(sound) { return sound }
  unread = try json.try_decode<UnreadBests>(text)
  SavedBests { bests: salvage<SavedBest>(unread.bests) }
}

pub proof fn saves_read_back(rounds: SavedRounds, bests: SavedBests) {
  claim read_rounds(json.encode(rounds)) == rounds
  claim read_bests(json.encode(bests)) == bests
}

// Whether reading this text gives fewer entries than it lists, or finds no list of them.
pub fn loses_entries(save: Save, text: Str) -> Bool {
  claim if save == :rounds and read_rounds(text) is none { result }
  claim if save == :bests and read_bests(text) is none { result }

  listed = entries_in(save, text) else return true
  count_read = match save {
    :rounds => read_rounds(text)?.rounds.size
    :bests => read_bests(text)?.bests.size
  }

  (count_read else return true) < listed.size
}

fn entries_in(save: Save, text: Str) -> List<RawJson>? {
  match save {
    :rounds => json.try_decode<UnreadRounds>(text)?.rounds
    :bests => json.try_decode<UnreadBests>(text)?.bests
  }
}

// Reads the entries one by one. Of two for one course, the later is kept.
fn salvage<T: Json + Copy + Equal + Owned>(entries: [RawJson]) -> Map<CourseNumber, T> {
  // A course that has a sound entry never loses it, and no entry is made up.
  claim every entry in entries {
    if read_entry<T>(entry) is some((number, _)) { result.has(number) }
  }

  claim every number, value in result {
    any entry in entries { read_entry<T>(entry) == some((number, value)) }
  }

  var found = Map<CourseNumber, T>()
  for entry in entries {
    if read_entry<T>(entry) is some((number, value)) { found[number] = value }
  }

  found
}

fn read_entry<T: Json + Owned>(entry: RawJson) -> (CourseNumber, T)? {
  json.try_decode<(CourseNumber, T)>(entry.text())
}
