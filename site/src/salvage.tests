import ./fixtures { Smudge, smudged }
import ./round { Round }

fn round_with(plan: Str) -> Text {
  json.encode(SavedRound.of(Round())).replace(`"plans":[[],`, `"plans":[` + plan + ",")
}

fn entry(number: Int, plan: Str) -> Text { "[{number},{round_with(plan)}]" }

fn text_of(entries: [Text], last_played: Str) -> Text {
  `{"rounds":[` + entries.join(",") + `],"last_played":` + last_played + "}"
}

// Each course's list for its first hole, and then the course that was last played.
fn summary(text: Str) -> Text? {
  saved = try read_rounds(text)
  lists = saved.rounds.map((number, round) => "{number}:{json.encode(round.plans[0])}")
  "{lists.join(" ")} last {saved.last_played}"
}

test "a damaged entry is left out, wherever it stands, and the rest are read" {
  damaged = each([
    `[2,{"plans":[[4]]}]`,
    entry(2, "[4]"),
    entry(2, "[1,1,1,1,1,1,1]"),
    entry(2, "[1],[1]"),
    entry(2, "[1]").replace(`"aim":30`, `"aim":360`),
    entry(2, "[1]").replace("false", "0"),
    entry(0, "[1]"),
    entry(1000, "[1]"),
    entry(1, "[4]"),
    "[2]",
    "null",
    `"two"`,
    "[".repeat(5000) + "]".repeat(5000),
  ])
  var entries: List<Text> = [entry(1, "[1,2]"), entry(7, "[3]")]
  entries.insert(each(0..=2), damaged)
  expect summary(text_of(entries, "7")) == "1:[1,2] 7:[3] last 7"
}

test "a damaged note of the last course costs no round" {
  text = text_of([entry(7, "[3]")], each("0", "1000", "null", `"7"`, "1e99"))
  expect summary(text) == "7:[3] last 1"
}

test "of two rounds for one course, the later is read" {
  text = text_of([entry(7, "[3]"), entry(1, "[2]"), entry(7, "[1]")], "7")
  expect summary(text) == "7:[1] 1:[2] last 7"
}

test "text that has no list of rounds can't be read" {
  expect read_rounds(each("", "[]", `{"rounds":7}`, `{"rounds":[[1,`)) is none
}

test "a loss is noticed just when a course's round isn't read, wherever the damage is" {
  sound = text_of([entry(1, "[1,2]"), entry(7, "[3]")], "7")
  (width, smudge) = (each(1..=3), each(Smudge.all))
  for at in 0..sound.size {
    text = smudged(sound, at, width, smudge)
    has_both = read_rounds(text) is some(saved) and saved.rounds.has(1) and saved.rounds.has(7)
    expect loses_entries(:rounds, text) == not has_both
  }
}

test "nothing that the game saves is taken for damage" (saved: SavedRounds) {
  expect not loses_entries(:rounds, json.encode(saved))
}

test "a loss is noticed just when a course's best isn't read, wherever the damage is" {
  best = SavedBest { swings: Round().swings, plans: List.filled_by(9, _ => [1, 2]) }
  var saved = SavedBests {}
  for number in [1, 7] { saved.bests[number] = best }
  sound = json.encode(saved)
  (width, smudge) = (each(1..=3), each(Smudge.all))
  for at in 0..sound.size {
    text = smudged(sound, at, width, smudge)
    has_both = read_bests(text) is some(read) and read.bests.has(1) and read.bests.has(7)
    expect loses_entries(:bests, text) == not has_both
  }
}

test "no bests that the game saves are taken for damage" (saved: SavedBests) {
  expect not loses_entries(:bests, json.encode(saved))
}
