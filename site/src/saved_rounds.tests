import ./fixtures { Smudge, smudged, square_course, square_swings }

fn round_with(plan: Str) -> Text {
  json.encode(SavedRound.of(Round())).replace(`"plans":[[],`, `"plans":[` + plan + ",")
}

fn entry(number: Int, plan: Str) -> Text { "[{number},{round_with(plan)}]" }

fn text_of(entries: [Text], last_played: Str) -> Text {
  `{"rounds":[` + entries.join(",") + `],"last_played":` + last_played + "}"
}

// Each course's list for its first hole, and then the course that was last played.
fn summary(text: Str) -> Text? {
  saved = try read_saved(text)
  lists = saved.rounds.map((number, round) => "{number}:{json.encode(round.plans[0])}")
  "{lists.join(" ")} last {saved.last_played}"
}

fn begun_round() -> SavedRound {
  var round = Round { ..Round(), swings: square_swings }
  round.plans[4] = [2, 1]
  SavedRound.of(round)
}

test "a round is saved as its swings, its lists of swing numbers and whether it's borrowed" {
  swings = `{"first":{"aim":90,"strength":25},"second":{"aim":0,"strength":25},"third":{"aim":180,"strength":25}}`
  expect json.encode(begun_round())
    == `{"swings":` + swings + `,"plans":[[],[],[],[],[2,1],[],[],[],[]],"is_borrowed":false}`
}

test "a saved round that breaks the rules can't be read" {
  saved = json.encode(begun_round())
  expect json.try_decode<SavedRound>(saved) == begun_round()
  for damage in ["[2,4]", "[1,1,1,1,1,1,1]", "[2],[1]"] {
    expect json.try_decode<SavedRound>(saved.replace("[2,1]", damage)) is none
  }
}

test "an old round is borrowed only if it has all three of the designer's swings" {
  var saved = SavedRound { ..begun_round(), is_borrowed: none }
  expect saved.on(square_course()).is_borrowed
  number = each(swing_numbers)
  saved.swings.set(number, saved.swings.get(number).nudged(0, 1))
  expect not saved.on(square_course()).is_borrowed
}

test "a damaged entry is left out, wherever it stands, and the rest are read" {
  damaged = each([
    `[2,{"plans":[[4]]}]`,
    entry(2, "[4]"),
    entry(2, "[1,1,1,1,1,1,1]"),
    entry(2, "[1],[1]"),
    entry(2, "[1]").replace(`"aim":30`, `"aim":360`),
    entry(2, "[1]").replace("false", "0"),
    entry(0, "[1]"),
    entry(1000, "[1]"),
    entry(1, "[4]"),
    "[2]",
    "null",
    `"two"`,
    "[".repeat(5000) + "]".repeat(5000),
  ])
  var entries: List<Text> = [entry(1, "[1,2]"), entry(7, "[3]")]
  entries.insert(each(0..=2), damaged)
  expect summary(text_of(entries, "7")) == "1:[1,2] 7:[3] last 7"
}

test "a damaged note of the last course costs no round" {
  text = text_of([entry(7, "[3]")], each("0", "1000", "null", `"7"`, "1e99"))
  expect summary(text) == "7:[3] last 1"
}

test "of two rounds for one course, the later is read" {
  text = text_of([entry(7, "[3]"), entry(1, "[2]"), entry(7, "[1]")], "7")
  expect summary(text) == "7:[1] 1:[2] last 7"
}

test "text that has no list of rounds can't be read" {
  expect read_saved(each("", "[]", `{"rounds":7}`, `{"rounds":[[1,`)) is none
}

test "a loss is noticed just when a course's round isn't read, wherever the damage is" {
  sound = text_of([entry(1, "[1,2]"), entry(7, "[3]")], "7")
  (width, smudge) = (each(1..=3), each(Smudge.all))
  for at in 0..sound.size {
    text = smudged(sound, at, width, smudge)
    has_both = read_saved(text) is some(saved) and saved.rounds.has(1) and saved.rounds.has(7)
    expect loses_rounds(text) == not has_both
  }
}

test "nothing that the game saves is taken for damage" (saved: SavedRounds) {
  expect not loses_rounds(json.encode(saved))
}
