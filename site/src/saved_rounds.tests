fn round_with(plan: Str) -> Text {
  json.encode(Round()).replace(`"plans":[[],`, `"plans":[` + plan + ",")
}

fn entry(number: Int, plan: Str) -> Text { "[{number},{round_with(plan)}]" }

fn text_of(entries: [Text], last_played: Str) -> Text {
  `{"rounds":[` + entries.join(",") + `],"last_played":` + last_played + "}"
}

// Each course's list for its first hole, and then the course that was last played.
fn summary(text: Str) -> Text? {
  saved = try read_saved(text)
  lists = saved.rounds.map((number, round) => "{number}:{json.encode(round.plans[0])}")
  "{lists.join(" ")} last {saved.last_played}"
}

test "a damaged entry is left out, wherever it stands, and the rest are read" {
  damaged = each([
    `[2,{"plans":[[4]]}]`,
    entry(2, "[4]"),
    entry(2, "[1,1,1,1,1,1,1]"),
    entry(2, "[1],[1]"),
    entry(2, "[1]").replace(`"aim":30`, `"aim":360`),
    entry(0, "[1]"),
    entry(1000, "[1]"),
    entry(1, "[4]"),
    "[2]",
    "null",
    `"two"`,
    "[".repeat(5000) + "]".repeat(5000),
  ])
  var entries: List<Text> = [entry(1, "[1,2]"), entry(7, "[3]")]
  entries.insert(each(0..=2), damaged)
  expect summary(text_of(entries, "7")) == "1:[1,2] 7:[3] last 7"
}

test "a damaged note of the last course costs no round" {
  text = text_of([entry(7, "[3]")], each("0", "1000", "null", `"7"`, "1e99"))
  expect summary(text) == "7:[3] last 1"
}

test "of two rounds for one course, the later is read" {
  text = text_of([entry(7, "[3]"), entry(1, "[2]"), entry(7, "[1]")], "7")
  expect summary(text) == "7:[1] 1:[2] last 7"
}

test "text that has no list of rounds can't be read" {
  expect read_saved(each("", "[]", `{"rounds":7}`, `{"rounds":[[1,`)) is none
}
