// What each small change to a swing would do to the round.
import ./course { Course }
import ./round { Round }
import ./scorecard { Scorecard }
import ./swing { Swing, SwingNumber }

pub const aim_changes: List<Int> = [-5, -4, -3, -2, -1, 0, 1, 2, 3, 4, 5]
pub const strength_changes: List<Int> = [4, 2, 0, -2, -4]

pub data Nudge { swing: Swing, card: Scorecard }

// One nudge for each pair of changes, in rows by strength. It's none where the strength would be
// past its limits.
pub fn nudges(course: Course, round: Round, number: SwingNumber) -> List<Nudge?> {
  claim every cell in result {
    if cell is some(nudge) {
      nudge.card == Scorecard(course, round.with_swing(number, nudge.swing))
    }
  }

  now = round.swings.get(number)
  var cells = List<Nudge?>()
  for strength in strength_changes {
    for degrees in aim_changes {
      swing = now.nudged(degrees, strength)
      cells.push(
        if swing.strength == now.strength + strength {
          Nudge { swing, card: Scorecard(course, round.with_swing(number, swing)) }
        } else {
          none
        }
      )
    }
  }

  cells
}
