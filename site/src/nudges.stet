// What each small change to a swing would do to the round.
import ./course { Course }
import ./round { Round }
import ./scorecard { Scorecard }
import ./swing { Swing, SwingNumber, max_strength, min_strength }

pub const aim_changes: List<Int> = [-5, -4, -3, -2, -1, 0, 1, 2, 3, 4, 5]
pub const strength_changes: List<Int> = [4, 2, 0, -2, -4]

pub data Nudge { swing: Swing, card: Scorecard }

// The map as its axes describe it. The swing is in the middle, each column to the right aims a
// degree further clockwise, and each row up is two points stronger.
spec fn is_square(cell: Nudge?, middle: Swing, row: Int, column: Int) -> Bool {
  strength = middle.strength + 2 * (2 - row)
  if cell is some(nudge) {
    nudge.swing.strength == strength and nudge.swing.aim == (middle.aim + column - 5).floor_mod(360)
  } else {
    strength < min_strength or strength > max_strength
  }
}

// One nudge for each pair of changes, in rows by strength. It's none where the strength would be
// past its limits.
pub fn nudges(course: Course, round: Round, number: SwingNumber) -> List<Nudge?> {
  claim result.size == 5 * 11
  claim every place, cell in result {
    is_square(cell, round.swings.get(number), row: place / 11, column: place % 11)
  }

  claim every cell in result {
    if cell is some(nudge) {
      nudge.card == Scorecard(course, round.with_swing(number, nudge.swing))
    }
  }

  now = round.swings.get(number)
  var cells = List<Nudge?>()
  for strength in strength_changes {
    for degrees in aim_changes {
      swing = now.nudged(degrees, strength)
      cells.push(
        if swing.strength == now.strength + strength {
          Nudge { swing, card: Scorecard(course, round.with_swing(number, swing)) }
        } else {
          none
        }
      )
    }
  }

  cells
}
