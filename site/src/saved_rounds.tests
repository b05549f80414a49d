import ./fixtures { square_course, square_swings }

fn begun_round() -> SavedRound {
  var round = Round { ..Round(), swings: square_swings }
  round.plans[4] = [2, 1]
  SavedRound.of(round)
}

test "a round is saved as its swings, its lists of swing numbers and whether it's borrowed" {
  swings = `{"first":{"aim":90,"strength":25},"second":{"aim":0,"strength":25},"third":{"aim":180,"strength":25}}`
  expect json.encode(begun_round())
    == `{"swings":` + swings + `,"plans":[[],[],[],[],[2,1],[],[],[],[]],"is_borrowed":false}`
}

test "a saved round that breaks the rules can't be read" {
  saved = json.encode(begun_round())
  expect json.try_decode<SavedRound>(saved) == begun_round()
  for damage in ["[2,4]", "[1,1,1,1,1,1,1]", "[2],[1]"] {
    expect json.try_decode<SavedRound>(saved.replace("[2,1]", damage)) is none
  }
}

test "an old round is borrowed only if it has all three of the designer's swings" {
  var saved = SavedRound { ..begun_round(), is_borrowed: none }
  expect saved.on(square_course()).is_borrowed
  number = each(swing_numbers)
  saved.swings.set(number, saved.swings.get(number).nudged(0, 1))
  expect not saved.on(square_course()).is_borrowed
}
