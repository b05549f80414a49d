import ./fixtures { square_course }
import ./round { designers_round }

fn solved_counts(round: Round) -> List<Text> {
  cells = nudges(square_course(), round, 1)
  cells
    .map(cell => if cell is some(nudge) { "{nudge.card.solved}" } else { "-" })
    .chunks(11)
    .map(row => row.join(""))
}

// The cup is 60,000 away and 3,400 in radius, which allows 3° either way. Two strokes of 23 stop
// 4,800 short of it.
test "the map shows how much room a swing has" {
  expect solved_counts(designers_round(square_course())) == [
    "00999999900",
    "00999999900",
    "00999999900",
    "00000000000",
    "00000000000",
  ]
}

test "there's no nudge past the greatest strength" {
  rows = solved_counts(Round().with_swing(1, Swing { aim: 0, strength: 98 }))
  expect rows[..2] == ["-----------", "00000000000"]
}
